// Generated books and mishaps, with the server's replies compared against plain models.
import json
import tasks
import server/scenarios { close, wait, write_bytes }
import /src/main { with_server }
import /src/protocol { JobOrder, Name, Reply }
import /src/toys { ToyBook }
import ./helpers/clients { Seat, call, detail_for, framed, remove, send, status, too_large }
import ./helpers/replies { removed }
import ./helpers/requests { with_field }
import ./helpers/toy_books { answer, fit_to_print, plain_status, submission, work }

with scenarios

// ## How books end

test "with workers who race and vanish, editors are told what one plain typesetter would find" (
  first: ToyBook,
  second: ToyBook,
) {
  var books = Map<Name, ToyBook>()
  books["first"] = fit_to_print(first)
  books["second"] = fit_to_print(second).without_giving_up()
  books["third"] = books["second"].without_reservations()
  with_server(() => {
    for name, toy in books {
      expect call("editor", submission(name, toy)) == :submitted(protocol.Submitted {})
    }

    _ = simulate(only: [], () => tasks.map_index(3, i => work("worker-{i}", books, i + 1)))
    for name, toy in books { expect json.decode<Reply>(status(name)) == plain_status(toy) }
  })
}

// ## Trouble

type Move =
  | answer
  | leave_out_passages
  | misplace_passages
  | ask_again
  | close
  | close_during_wait
  | talk_nonsense(Nonsense)
  | go_silent
  | submit_again

// Each is the worker's own answer, spoiled in some way, or is no answer at all.
type Nonsense = cut_at(u8) | with_byte_at(u8, NotInJson) | with_unknown_field | too_large
type NotInJson = u8 where it < 9 or it >= 0x80

fn Nonsense.made_of(self, answer: Str) -> List<u8> {
  var body = copy answer.bytes
  match self {
    :cut_at(at) => body.truncate(Int(at) % body.size)
    :with_byte_at(at, byte) => body.insert(Int(at) % body.size, byte)
    :with_unknown_field => body = copy with_field(answer, "x".repeat(1_000), "1").bytes
    :too_large => return too_large()
  }

  framed(body)
}

type Moves = List<(Seat, Move)> where it.size <= 30

// Three workers, and the tally that they'd keep of one book from the replies that they get.
type Crew {
  toy: ToyBook,
  revision: Int? = none,
  jobs: List<JobOrder?> = List.filled(3, none),
  lost: Map<Name, Int> = Map(),
  refusals: Map<Name, Text> = Map(),
}

fn worker_at(seat: Int) -> Text { "worker-{seat}" }

fn keep_alive(seat: Int) { expect call(worker_at(seat), requests.list) is :books(_) }

fn Crew.ask(edit self, seat: Seat) {
  @jobs[seat] = if call(worker_at(seat), requests.next) is :job(order) { order } else { none }
}

fn Crew.make(edit self, seat: Seat, move: Move) {
  worker = worker_at(seat)
  if @jobs[seat] is none { @ask(seat) }
  order = @jobs[seat] else return
  is_wanted = call(worker, requests.heartbeat(order.job)) == :keep_going
  match move {
    :answer => {
      @jobs[seat] = none
      if call(worker, answer(@toy, order)) == :received {
        @lost.swap_remove(order.chapter)
        @refusals.swap_remove(order.chapter)
      }
    }
    :leave_out_passages | :misplace_passages => if not order.passages.is_empty() {
      pages = Map.of(order.passages, name => (Text(name), -order.job))
      passages = if move is :misplace_passages { pages } else { Map() }
      reply = call(worker, requests.report(order.job, 1, json.encode(passages)))
      :refused(refusal) = reply else panic("a bad report wasn't refused")
      if is_wanted { @refusals[order.chapter] = refusal.detail }
    }
    :talk_nonsense(nonsense) => {
      detail = detail_for(worker, nonsense.made_of(answer(@toy, order)))
      expect detail.size <= 270  // That's what is set aside for it.
      if is_wanted {
        @lost.increment(order.chapter)
        @refusals[order.chapter] = detail
      }

      @drop_job(seat, move)
    }
    :ask_again | :close | :close_during_wait | :go_silent => {
      if is_wanted { @lost.increment(order.chapter) }
      @drop_job(seat, move)
    }
    :submit_again => {
      expect remove("toy") == removed
      @revision = (@revision else 1) + 1
      expect call("editor", submission("toy", @toy))
        == :submitted(protocol.Submitted { revision: @revision })
      @lost = Map()
      @refusals = Map()
    }
  }
}

fn Crew.drop_job(edit self, seat: Seat, move: Move) {
  worker = worker_at(seat)
  match move {
    :ask_again => return @ask(seat)
    :close_during_wait => _ = send(worker, requests.wait("toy"))
    :go_silent => {
      for _ in 0..2 {
        for other in 0..3 {
          if other != seat { keep_alive(other) }
        }

        wait(40s)
      }

      expect write_bytes(worker, "", 1s).is_closed()
    }
    else => {}
  }

  @jobs[seat] = none
  close(worker)
  wait(100ms)
}

// The tally as it has to be written, or none if it's to be left out.
fn Crew.plain_trouble(self) -> Text? {
  var entries = List<Text>()
  for at in 0..@toy.chapters.size {
    name = "chapter {at}"
    if not @lost.has(name) and not @refusals.has(name) { continue }
    refusal = if @refusals.get(name) is some(detail) { json.quote(detail) } else { "null" }
    entries.push(
      "\{\"chapter\":\"{name}\",\"lost\":{@lost.get(name) else 0},\"refusal\":{refusal}}"
    )
  }

  if entries.is_empty() { none } else { "[" + entries.join(",") + "]" }
}

test "whatever befalls the jobs, the editor is told just that, and the book ends the same" (
  drawn: ToyBook,
  moves: Moves,
) {
  toy = fit_to_print(drawn)
  with_server(lease: 75s, () => {
    var crew = Crew { toy }
    expect call("editor", submission("toy", toy)) == :submitted(protocol.Submitted {})
    for (seat, move) in moves {
      for other in 0..3 { keep_alive(other) }
      crew.make(seat, move)
      told = json.parse(status("toy"))
      if told.at("type").text() == "working" {
        expect told.root().get("trouble").map(trouble => trouble.json()) == crew.plain_trouble()
      }
    }

    for seat, job in crew.jobs {
      if job is not none { close(worker_at(seat)) }
    }

    work("finisher", Map.of_pairs([(Name("toy"), toy)]), 3)
    expect json.decode<Reply>(status("toy")) == plain_status(toy, crew.revision)
  })
}
