// The interview: one syllable, and the meters that each way of saying it would leave.
import ../rules/chart { weights_in }
import ../rules/interview { Question }
import ../rules/line { Line }
import ../rules/wording { manner }
import ../state
import ./focus { return_to_line }
import ./marks { Marks }

pub view Answers(line: Line, question: Question) {
  syllable = line.syllables.get(question.at) else return

  <div class="answers" role="group" aria-label="Your answer">
    for index, option in question.options {
      <button
        class="plain answer"
        id="answer-{index}"
        aria-label="{manner(syllable, option.length)}: {option.length.label}"
        aria-describedby="leaves-{index}"
        on.click={
          state.answer(question.at, option.length)
          return_to_line()
        }
      >
        <span class="sample">
          <Marks weights={weights_in(option.length)}/><span class="verse">{syllable.text}</span>
        </span>
        <strong>"{manner(syllable, option.length)}: {option.length.label}"</strong>
        <small class="leaves" id="leaves-{index}">
          "Then it’s {option.meters.map(meter => meter.name).join(" or ")}"
        </small>
      </button>
    }
  </div>
}
