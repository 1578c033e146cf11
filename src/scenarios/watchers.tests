// What watchers are sent, and that they leave room for the acquisition.
import tasks
import server/scenarios { close, wait, write_bytes }
import ./helpers { declare, measure, reports_in, restart, send, whole_step, with_server }
import ./samples { ceria, silicon, silicon_peaks }

with scenarios

fn cubic_step(number: Int) -> Text { whole_step("si", number, 25 * number, silicon_peaks) }

test "a watcher gets the steps that it missed, and then each one as it ends" {
  with_server(() => {
    expect send("watcher", "WATCH si 1\n") == "ERR unknown-run\n"
    declare("si", silicon, "0.1")
    _ = send("a", cubic_step(1))
    second = reports_in(send("a", cubic_step(2)))
    expect send("watcher", "WATCH si 2\n") == "OK WATCH si 2\n{second.join("\n")}\n"
    expect send("early", "WATCH si 4\n") == "OK WATCH si 4\n"

    // Neither a repeat nor another run's step is news.
    _ = send("a", "{cubic_step(2)}RUN w I 3.165 1.54 0.1\n{whole_step("w", 1, 25, [])}")
    third = reports_in(send("a", cubic_step(3)))
    expect reports_in(send("watcher", "")) == third
    expect send("early", "") == ""
  })
}

test "a WATCH that's refused leaves the one before it in place" {
  with_server(() => {
    declare("r", ceria, "0.3")
    expect send("watcher", "WATCH r 1\nWATCH nobody 1\n") == "OK WATCH r 1\nERR unknown-run\n"
    report = measure("r", 1, 25, [])
    expect report.last() == "DONE r 1" and reports_in(send("watcher", "")) == report
  })
}

test "whatever fails, a report that a watcher has seen is there after a restart" {
  with_server(() => {
    declare("si", silicon, "0.1")
    _ = send("a", cubic_step(1))
    before = send("watcher", "WATCH si 1\n")
    (_, news) = simulate(() => tasks.all(() => send("b", cubic_step(2)), () => send("watcher", "")))
    restart(after: :power_loss)
    expect send("later", "WATCH si 1\n").starts_with(before + news.trim_suffix("ERR down\n"))
  })
}

test "a watcher that stops reading holds nobody up, and misses nothing" {
  set_time_limit(120s)
  with_server(() => {
    declare("si", silicon, "0.1")
    _ = send("slow", "WATCH si 1\n")

    // These reports come to more than the socket and the server's buffer hold.
    angles = List.filled_by(500, i => "{10 + i / 10}.{i % 10}")
    var expected = List<Text>()
    for number in 1..=40 {
      expected.append(measure("si", number, 25, angles))
      expect expected.last() == "DONE si {number}"
    }

    expect reports_in(send("slow", "")) == expected
  })
}

// ## A crowd

test "the acquisition can reconnect while 500 clients are watching" {
  with_server(() => {
    declare("si", silicon, "0.1")
    close("a")
    replies = tasks.map_index(500, i => send("watcher {i}", "WATCH si 1\n"))
    expect replies.all(reply => reply == "OK WATCH si 1\n")
    expect send("a", "STEP si 1 25\n") == "OK STEP si 1\n"
  })
}

test "a watcher in a crowd can send a step, and gets its report as the reply and then as news" {
  with_server(() => {
    declare("si", silicon, "0.1")
    _ = tasks.map_index(500, i => send("watcher {i}", "WATCH si 1\n"))
    angles = List.filled_by(100, i => "{10 + i}")
    replies = send("watcher 0", "{whole_step("si", 1, 25, angles)}STATUS si\n")
    report = send("watcher 1", "")
    expect report.ends_with("DONE si 1\n")
    expect replies.cut_text("OK END si 1\n").1 == "{report}{report}OK STATUS si next STEP 2\n"
  })
}

test "a watcher too many is turned away, until another leaves" {
  with_server(() => {
    declare("si", silicon, "0.1")
    _ = tasks.map_index(500, i => send("watcher {i}", "WATCH si 1\n"))
    reply = write_bytes("extra", "WATCH si 1\n", 1s)
    expect reply.bytes() == "ERR busy\n" and reply.is_closed()
    expect send("watcher 0", "WATCH si 2\n") == "OK WATCH si 2\n"

    close("watcher 0")
    wait(1s)
    expect send("next", "WATCH si 1\n") == "OK WATCH si 1\n"
  })
}

// ## Several runs and watchers

type Sample = first | second
type Watcher = ann | bo
type Pattern = empty | cubic | expanded | split
type EarlyStep = Int where 1 <= it <= 3

type Action =
  | measure(Sample, Pattern)
  | send_again(Sample, EarlyStep)
  | watch(Watcher, Sample, EarlyStep)
  | hang_up(Watcher)
  | cut_power

type Actions = List<Action> where it.size <= 16

table angles_of(pattern: Pattern) -> List<Text> {
  :empty    => []
  :cubic    => silicon_peaks
  :expanded => ["28.405", "35", "47.238", "56.044"]
  :split    => ["28.44", "47.25", "47.33"]
}

// The acquisition software declares its runs each time that it connects.
fn connect_everyone() {
  for sample in Sample.all { declare(sample.name, silicon, "0.1") }
  for watcher in Watcher.all { expect send(watcher.name, "") == "" }
}

// A step as it was first sent and answered.
data Exchange { requests: Text, replies: Text }

fn first_exchange(sample: Sample, number: Int, pattern: Pattern) -> Exchange {
  angles = angles_of(pattern)
  requests = whole_step(sample.name, number, 25 * number, angles)
  replies = send("a", requests)
  lines = reports_in(replies)
  expect lines[0].starts_with("REPORT {sample.name} {number} {25 * number}.00 ")
  for i, angle in angles { expect lines[i + 1].contains("ASSIGNED {i + 1} {angle}") }
  expect lines.last() == "DONE {sample.name} {number}"
  Exchange { requests, replies }
}

test "whatever happens in between, each watcher gets just the steps that it asked for" (
  actions: Actions,
) {
  with_server(() => {
    var steps = List.filled(2, List<Exchange>()), next_steps = Map<Watcher, (Sample, Int)>()
    connect_everyone()
    for action in actions {
      var news = Map<Watcher, Text>()
      match action {
        :measure(sample, pattern) => {
          edit so_far = steps[Int(sample)]
          so_far.push(first_exchange(sample, so_far.size + 1, pattern))
        }
        :send_again(sample, number) => if steps[Int(sample)].get(number - 1) is some(earlier) {
          expect send("a", earlier.requests) == earlier.replies
        }
        :watch(watcher, sample, from) => {
          replies = send(watcher.name, "WATCH {sample.name} {from}\n")
          news[watcher] = replies.strip_prefix("OK WATCH {sample.name} {from}\n")
            else panic("it wasn't confirmed")
          next_steps[watcher] = (sample, from)
        }
        :hang_up(watcher) => {
          close(watcher.name)
          _ = next_steps.swap_remove(watcher)
        }
        :cut_power => {
          restart(after: :power_loss)
          for watcher in Watcher.all { close(watcher.name) }
          next_steps.clear()
          connect_everyone()
        }
      }

      for watcher in Watcher.all {
        var owed = List<Text>()
        if edit next_steps.get(watcher) is some(place) {
          while steps[Int(place.0)].get(place.1 - 1) is some(ended) {
            owed.append(reports_in(ended.replies))
            place.1 += 1
          }
        }

        heard = "{news.get(watcher) else ""}{send(watcher.name, "")}"
        expect heard == owed.map(line => "{line}\n").join("")
      }
    }
  })
}

test "clients that send the same steps at once get the same replies, and a watcher gets each once" {
  with_server(() => {
    declare("si", silicon, "0.1")
    _ = send("watcher", "WATCH si 1\n")
    replies = simulate(only: [], () => tasks.map_index(3, i => {
      [1, 2].map(number => send("{i}", cubic_step(number))).join("")
    }))

    expect replies.all(each => each == replies[0] and not each.contains("ERR"))
    expect replies[0].ends_with("DONE si 2\n")
    expect reports_in(send("watcher", "")) == reports_in(replies[0])
  })
}
