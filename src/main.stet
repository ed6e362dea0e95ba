// seqcheck --bits N [OPTION]...
//
// Looks for a packet story in which a sliding-window protocol delivers wrong data, loses a block or
// gets stuck. With --fewest, it finds the narrowest numbers that have no such story.
import cli
import cores
import io
import runtime
import system
import ./bounds { Room }
import ./design { Design }
import ./fewest { Answer, Question }
import ./findings { Verdict }
import ./options { Options, help_text }
import ./report
import ./search
import ./story

// Huge pages are quicker, but take more memory.
const min_bytes_for_huge_pages = 1 << 30

table Exit    | code: u8 {
  no_flaw     | 0
  flaw        | 1
  bad_usage   | 2
  unfinished  | 3
  output_lost | 4
}

fn main() -> u8 {
  // It searches the design that was asked for, within the limits that were given.
  claim before search.search(design, room, goal) {
    any cli.read<Options>(_, _, _, _, _) returned options {
      room.states == options.max_states
        and room.steps == options.max_steps
        and (options.fewest or (design == options.design() and goal is :both_flaws))
    }
  }

  claim before find_fewest(question) {
    any cli.read<Options>(_, _, _, _, _) returned options {
      options.fewest and question == options.question(question.room)
    }
  }

  claim before replay(design, _) {
    any cli.read<Options>(_, _, _, _, _) returned options { design == options.design() }
  }

  // Good options get a search, unless they ask for a replay or the fewest numbers.
  claim cli.read<Options>(_, _, _, _, _) called
  claim after cli.read<Options>(_, _, _, _, _) returned options {
    options.replay is not none
      or if options.fewest { find_fewest returned _ } else { search.search returned _ }
  }

  // The exit code is the verdict's, or else says that the output was lost.
  claim every find_fewest(_) returned code { result == code }
  claim if find_fewest never called {
    every search.search(_, _, _) returned findings {
      result
        == if io.write_stdout failed _ {
          4
        } else {
          match findings.verdict() {
            :safe | :passed(_) => 0
            :flawed(_) => 1
            :unfinished(_, _) => 3
          }
        }
    }
  }

  options = cli.read<Options>("seqcheck", prints_help: false) catch e {
    if e.reason is not :help { return cli.report(e) }
    return finish(:no_flaw, help_text(e))
  }

  design = options.design()
  if options.replay is some(words) { return replay(design, words) }

  bytes = memory_for_states()
  if bytes >= min_bytes_for_huge_pages { cores.use_huge_pages() }
  room = Room { states: options.max_states, bytes, steps: options.max_steps }
  if options.fewest { return find_fewest(options.question(room)) }

  findings = search.search(design, room)
  finish(exit_for(findings.verdict()), report.of_search(design, findings))
}

table exit_for(verdict: Verdict) -> Exit {
  :safe             => :no_flaw
  :passed(_)        => :no_flaw
  :flawed(_)        => :flaw
  :unfinished(_, _) => :unfinished
}

fn find_fewest(question: Question) -> u8 {
  // The answer that it words is what the tries of this question found.
  claim before report.of_answer(asked, answer) { asked == question and question.has_answer(answer) }

  // The exit code is that answer's, or else says that the output was lost.
  claim if io.write_stdout failed _ {
    result == 4
  } else {
    any report.of_answer(_, answer) returned _ {
      result == match answer {
        :fewest(_) | :passed(_) => 0
        :none_is_safe => 1
        :unfinished(_, _, _) => 3
      }
    }
  }

  tries = {
    io.write_stdout("{report.summary(question.design)}\n")
    fewest.survey(question, (capacity, made) => {
      io.write_stdout(report.of_wire(question.unit, capacity, made))
    })
  } catch e {
    return complain_of_output(e)
  }

  answer = fewest.answer(tries)
  evidence = fewest.evidence(question, tries)
  told = evidence.map(shown => "\n{report.of_evidence(question.unit, shown)}") else ""
  finish(exit_for_answer(answer), "{told}\n{report.of_answer(question, answer)}")
}

table exit_for_answer(answer: Answer) -> Exit {
  :fewest(_)           => :no_flaw
  :passed(_)           => :no_flaw
  :none_is_safe        => :flaw
  :unfinished(_, _, _) => :unfinished
}

// A search that was killed for lack of memory couldn't say how far it got, so it stops well before.
fn memory_for_states() -> Int {
  limit = runtime.read(:memory_limit) else return Int.max_value()
  limit / 4 * 3
}

fn replay(design: Design, words: Str) -> u8 {
  played = story.replay(design, story.parse(words)) catch e {
    return match e {
      story.UnknownStep(unknown) => complain(:bad_usage, "--replay: {unknown.word} isn't a step")
      story.Refused(step) =>
        complain(:bad_usage, "step {step.position} can't happen: {step.reason}")
    }
  }

  finish(if played.flaw() is none { :no_flaw } else { :flaw }, report.of_replay(played))
}

fn finish(exit: Exit, text: Str) -> u8 {
  io.write_stdout(text) catch e { return complain_of_output(e) }
  exit.code
}

fn complain_of_output(error: io.Error) -> u8 {
  claim result == 4

  complain(:output_lost, "output was lost: {error}")
}

fn complain(exit: Exit, message: Str) -> u8 {
  io.report(exit.code, "seqcheck: {system.unquoted_line(message)}")
}
