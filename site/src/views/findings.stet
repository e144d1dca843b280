// Tells the poet what was found in her line.
import ../rules/chart { chart, steps_of }
import ../rules/interview { Question }
import ../rules/line { Line }
import ../rules/verdict { Match, Verdict, max_syllables }
import ../rules/wording { named }
import ./question { Answers }
import ./status { Status, StatusIcon }
import ./taqtee { Taqtee }

pub view Findings(line: Line, verdict: Verdict) {
  match verdict {
    :blank => <Headline status={:blank} title="Type a line in Roman letters">
      "Put a hyphen between syllables, double the long vowels, and write N for a nasal: ha-zaa-roN khvaa-hi-sheN ai-sii."
    </Headline>
    :unreadable(at) => <Headline
      status={:unreadable}
      title="I can’t read “{line.syllables.get(at)?.text else ""}”"
    >
      "Each syllable needs a vowel, and has to be in Roman letters."
    </Headline>
    :too_long => <Headline status={:unreadable} title="That’s more than one line">
      "It has over {max_syllables} syllables. Give each line a place of its own."
    </Headline>
    :scans(matches, question) => <Scans line={line} matches={matches} question={question}/>
    :stumbles(_, _) => <Headline status={:stumbles} title="It stumbles">""</Headline>
    :unlisted(_) => <Headline status={:unlisted} title="This rhythm isn’t in the list">""</Headline>
  }
}

view Scans(line: Line, matches: [Match], question: Question?) {
  if question is some(asked) {
    <Headline status={:asking} title="How do you say {named(line, asked.at)}?">
      "The line fits {matches.size} meters, and this syllable tells them apart. "
      {line.syllables.get(asked.at)?.doubt?.reason else ""}
    </Headline>
    <Answers line={line} question={asked}/>
  } else if matches is [only] {
    <Headline status={:scans} title="It scans in {only.meter.name}">
      "Every syllable is accounted for."
    </Headline>
  } else {
    <Headline status={:scans} title="It scans in {matches.size} meters">
      "No one syllable tells them apart. Accept it, and a later line may decide."
    </Headline>
  }
  for found in matches key found.meter.name {
    <div class="reading">
      if matches.size > 1 { <h3>"As {found.meter.name}"</h3> }
      <Taqtee
        line={line}
        feet={chart(line, found.meter.places, steps_of(found.placings))}
        asked={question?.at}
      />
    </div>
  }
}

view Headline(status: Status, title: Str, children: view()) {
  <div class="headline {status.tone}" role="status">
    <span class="seal"><StatusIcon status={status}/></span>
    <h2>{title}</h2>
    <p>children()</p>
  </div>
}
