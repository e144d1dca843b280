// The verses that the page's tests share. Each is named for one of its words.

// These scan in Khafīf musaddas makhbūn.
pub const naadaan = "dil-e naa-daaN tu-jhe hu-aa kyaa hai"
pub const dawa = "aakhir is dard ki dawa kya hai"
pub const mushtaaq = "ham haiN mushtaaq aur vo bezaar"
pub const maajraa = "yaa ilaahii ye maajraa kyaa hai"
pub const ummiid = "ham ko un se vafaa kii hai ummiid"
pub const jaante = "jo nahiiN jaante vafaa kyaa hai"

// The first of them, as it's printed.
pub const printed_naadaan = "dil-e nādāñ tujhe huā kyā hai"

// These scan in Hazaj musamman sālim.
pub const hazaaron = "hazaaron khwaahishen aisi ki har khwaahish pe dam nikle"
pub const armaan = "bahut nikle mere armaan lekin phir bhi kam nikle"
