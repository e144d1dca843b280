// A word or two, and an icon, for how a line stands.
import icons { Icon }
import ../rules/repair { Alignment }
import ../rules/verdict { Verdict }

pub table Status | label: Str        | tone: Literal {
  blank          | "Empty"           | "quiet"
  unreadable     | "Can’t be read"   | "asking"
  asking         | "Has a question"  | "asking"
  scans          | "Scans"           | "good"
  accepted       | "Accepted"        | "good"
  unfinished     | "Stops short"     | "asking"
  stumbles       | "Stumbles"        | "bad"
  unlisted       | "Not in the list" | "quiet"
}

pub fn status_of(verdict: Verdict, is_accepted: Bool) -> Status {
  match verdict {
    :blank => :blank
    :unreadable(_) | :too_long => :unreadable
    :scans(_, _) if is_accepted => :accepted
    :scans(_, question) => if question is none { :scans } else { :asking }
    :stumbles(against, _) => if only_stops_short(against.alignment) {
      :unfinished
    } else {
      :stumbles
    }
    :unlisted => :unlisted
  }
}

pub fn only_stops_short(alignment: Alignment) -> Bool {
  alignment.steps.all(step => step.fault() is none or step.fault() == :unfinished)
}

pub view StatusIcon(status: Status) {
  match status {
    :blank => <Icon name={icons.pen_line}/>
    :unreadable => <Icon name={icons.spell_check}/>
    :asking => <Icon name={icons.message_circle_question_mark}/>
    :scans => <Icon name={icons.check}/>
    :accepted => <Icon name={icons.badge_check}/>
    :unfinished => <Icon name={icons.ellipsis}/>
    :stumbles => <Icon name={icons.triangle_alert}/>
    :unlisted => <Icon name={icons.compass}/>
  }
}
