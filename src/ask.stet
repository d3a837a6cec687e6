// Puts questions on standard error, and takes their answers from standard input.
import io
import system
import ./fix { Fix }
import ./question { Answer, Question }
import ./report

// Returns the fixes that were chosen. `top` is the folder as the user named it.
pub fn ask_all(top: Str, questions: [Question]) -> List<Fix> {
  var chosen = List<Fix>()
  for each in questions {
    match ask(top, each) {
      :choose(index) => chosen += each.choose(index)
      :skip => {}
      :quit => break
    }
  }

  chosen
}

fn ask(top: Str, asked: Question) -> Answer {
  loop {
    io.print_error(report.question_text(top, asked))
    typed = io.read_stdin_line(system.no_limit) catch e {
      io.print_error("linkcheck: can't read an answer: {e.reason}")
      return :quit
    }

    line = typed else return :quit
    if asked.read_answer(line) is some(answer) { return answer }
  }
}
