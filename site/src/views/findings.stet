// Tells the poet what was found in her line.
import ../rules/chart { chart, steps_of }
import ../rules/classical { famous_verse }
import ../rules/interview { Question }
import ../rules/line { Line }
import ../rules/prosody { Meter }
import ../rules/verdict { Comparison, Match, Verdict, max_syllables }
import ../rules/wording { Remark, conditions, differences, named }
import ../state
import ./question { Answers }
import ./status { Status, StatusIcon, only_stops_short }
import ./taqtee { Taqtee }

pub view Findings(line: Line, verdict: Verdict) {
  match verdict {
    :blank => <Headline status={:blank} title="Type a line in Roman letters">
      "Put a hyphen between syllables, double the long vowels, and write N for a nasal. For example: dil-e naa-daaN tu-jhe hu-aa kyaa hai. Enter accepts a line that scans."
    </Headline>
    :unreadable(at) => <Headline
      status={:unreadable}
      title="I can’t read “{line.syllables.get(at)?.text else ""}”"
    >
      "Each syllable needs a vowel, and has to be in Roman letters."
    </Headline>
    :too_long => <Headline status={:unreadable} title="That’s more than one line">
      "It has over {max_syllables} syllables. Give each line a place of its own."
    </Headline>
    :scans(matches, question) => <Scans line={line} matches={matches} question={question}/>
    :stumbles(against, elsewhere) => <Stumbles line={line} against={against} elsewhere={elsewhere}/>
    :unlisted => <Unlisted line={line} nearest={state.nearest}/>
  }
}

view Scans(line: Line, matches: [Match], question: Question?) {
  if question is some(asked) {
    <Headline status={:asking} title="How do you say {named(line, asked.at)}?">
      "The line fits {matches.size} meters, and this syllable tells them apart. "
      {line.syllables.get(asked.at)?.doubt?.reason else ""}
    </Headline>
    <Answers line={line} question={asked}/>
  } else if matches is [only] {
    <Headline status={:scans} title="It scans in {only.meter.name}">
      "Every syllable is accounted for. "
      if famous_verse(only.meter) is some(verse) and not state.poem.has_meter() {
        "It’s the meter of {verse}."
      }
    </Headline>
  } else {
    <Headline status={:scans} title="It scans in {matches.size} meters">
      "No one syllable tells them apart. Accept it, and a later line may decide."
    </Headline>
  }
  for found in matches key found.meter.name {
    <div class="reading">
      if matches.size > 1 { <h3>"As {found.meter.name}"</h3> }
      <Taqtee
        line={line}
        feet={chart(line, found.meter.places, steps_of(found.placings))}
        asked={question?.at}
      />
      if question is none { <Remarks remarks={conditions(line, found.placings)}/> }
    </div>
  }
}

view Stumbles(line: Line, against: Comparison, elsewhere: [Meter]) {
  remarks = differences(line, against.meter.places, against.alignment.steps)
  is_short = only_stops_short(against.alignment)

  <Headline
    status={if is_short { :unfinished } else { :stumbles }}
    title={
      if is_short {
        "It stops short of the poem’s meter"
      } else {
        "It stumbles in {remarks.size.with_noun("place", "places")}"
      }
    }
  >
    "Your accepted lines are in {against.meter.name}. "
    if not is_short { "Repairing what’s marked would bring it into step. " }
    if elsewhere.first() is some(other) {
      "By itself, the line would fit {other.name}."
    } else if not is_short {
      "By itself, it may be in a meter that the list lacks."
    }
  </Headline>
  <Taqtee line={line} feet={chart(line, against.meter.places, against.alignment.steps)}/>
  <Remarks remarks={remarks}/>
}

view Unlisted(line: Line, nearest: [Comparison]) {
  var compared_name = ""

  <Headline status={:unlisted} title="This rhythm isn’t in the list">
    "That doesn’t make it wrong. It may be a meter that the list lacks, or a line that you’re still writing."
  </Headline>

  compared =
    nearest.first_where(it => it.meter.name == @compared_name) else nearest.first() else return

  <div class="row nearest" role="group" aria-label="Compare with">
    <span class="muted">"Compare with"</span>
    for near in nearest key near.meter.name {
      <button
        class="small"
        aria-pressed={near.meter == compared.meter}
        on.click={@compared_name = near.meter.name}
      >
        {near.meter.name}
      </button>
    }
  </div>
  <Taqtee
    line={line}
    feet={chart(line, compared.meter.places, compared.alignment.steps)}
    is_comparison={true}
  />
  <Remarks remarks={differences(line, compared.meter.places, compared.alignment.steps)}/>
}

view Remarks(remarks: [Remark]) {
  if remarks.is_empty() { return }
  <ul class="remarks">
    for index, remark in remarks key index {
      <li><b>{remark.topic}</b>" "<span>{remark.text}</span></li>
    }
  </ul>
}

view Headline(status: Status, title: Str, children: view()) {
  <div class="headline {status.tone}" role="status">
    <span class="seal"><StatusIcon status={status}/></span>
    <h2>{title}</h2>
    <p>children()</p>
  </div>
}
