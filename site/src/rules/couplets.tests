expect written_couplets(["a", "b", "c", " ", "", "", "", "h", "i"]) == [[0, 1], [2], [7], [8]]
expect written_couplets([""]) == []
expect [0, 1, 2, 3, 4].map(at => couplet_number(at)) == [1, 1, 2, 2, 3]
