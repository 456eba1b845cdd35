// Fills the built server with books that take many passes, and checks that it finishes them all.
import net
import ./helpers/built_server { with_memory }
import ./helpers/client { Client }
import ./helpers/messages { chapter, check_is }

// What these books use of the memory that's set aside for them mustn't pass for history.
fn check_finishes_slow_dense_books(port: net.Port) {
  var editor = Client(port)
  names = List.filled_by(100_000, at => "{at}")
  dense = editor.fill([chapter("dense", passages: names, cites: names)])
  books = dense + editor.fill()

  // The books take turns, so they all reach each pass together. The thin ones only take one.
  var worker = Client(port)
  for pass in 0..17 {
    jobs = if pass == 0 { books.size } else { dense.size }
    for _ in 0..jobs {
      check_is(worker.report_pass(worker.take_job(), pass), "received")
    }
  }

  for book in books { editor.finish(book) }
}

fn main() { with_memory("320M", check_finishes_slow_dense_books) }
