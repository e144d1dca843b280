// Tells the poet what was found in her line.
import ../rules/chart { chart, steps_of }
import ../rules/line { Line }
import ../rules/verdict { Match, Verdict, max_syllables }
import ./status { Status, StatusIcon }
import ./taqtee { Taqtee }

pub view Findings(line: Line, verdict: Verdict) {
  match verdict {
    :blank => <Headline status={:blank} title="Type a line in Roman letters">
      "Put a hyphen between syllables, double the long vowels, and write N for a nasal: ha-zaa-roN khvaa-hi-sheN ai-sii."
    </Headline>
    :unreadable(at) => <Headline
      status={:unreadable}
      title="I can’t read “{line.syllables.get(at)?.text else ""}”"
    >
      "Each syllable needs a vowel, and has to be in Roman letters."
    </Headline>
    :too_long => <Headline status={:unreadable} title="That’s more than one line">
      "It has over {max_syllables} syllables. Give each line a place of its own."
    </Headline>
    :scans(matches, _) => <Scans line={line} matches={matches}/>
    :stumbles(_, _) => <Headline status={:stumbles} title="It stumbles">""</Headline>
    :unlisted(_) => <Headline status={:unlisted} title="This rhythm isn’t in the list">""</Headline>
  }
}

view Scans(line: Line, matches: [Match]) {
  <Headline
    status={:scans}
    title="It scans in {matches.map(found => found.meter.name).join(" or ")}"
  >
    "Every syllable is accounted for."
  </Headline>
  for found in matches key found.meter.name {
    <Taqtee feet={chart(line, found.meter.places, steps_of(found.placings))}/>
  }
}

view Headline(status: Status, title: Str, children: view()) {
  <div class="headline {status.tone}" role="status">
    <span class="seal"><StatusIcon status={status}/></span>
    <h2>{title}</h2>
    <p>children()</p>
  </div>
}
