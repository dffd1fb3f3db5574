// Inductions that turn a trace's single steps into a whole chain of fates.

part of history

proof fn traced_forward(history: History, start: Int, code: Text, traces: [Trace], step: Int) {
  require 0 <= start, 0 <= step < traces.size, start + step < history.revisions.size
  require history.is_trace(start, code, start, traces[0])
  require every at in 0..step {
    is_step(traces[at], history.revisions[start + at + 1].forward, traces[at + 1])
  }

  claim history.is_trace(start, code, start + step, traces[step])

  if step > 0 {
    traced_forward(history, start, code, traces, step - 1)
    prove is_step(traces[step - 1], history.revisions[start + step].forward, traces[step])
  }
}

proof fn traced_backward(history: History, start: Int, code: Text, traces: [Trace], step: Int) {
  require start < history.revisions.size, 0 <= step < traces.size, step <= start
  require history.is_trace(start, code, start, traces[0])
  require every at in 0..step {
    is_step(traces[at], history.revisions[start - at].backward, traces[at + 1])
  }

  claim history.is_trace(start, code, start - step, traces[step])

  if step > 0 {
    traced_backward(history, start, code, traces, step - 1)
    prove is_step(traces[step - 1], history.revisions[start - step + 1].backward, traces[step])
  }
}
