// The laws that are about several calls. Each makes the real calls, and nothing calls it. This file
// has no `pub module` line, so the package's users can't import it.

import random
import ./lda/options { Anchor, Input, Options, Rules }
import ./topics { BadAnchor, Model, RestoreError, saved_run_decides_model }

// A model that's saved and restored is the same model, down to its place in the random numbers.
pub fn save_and_restore(model: Model, max_counts: Size) -> Model fails RestoreError {
  claim succeeds == model.is_restorable(max_counts)
  claim if succeeds { identical(result, model) }

  restored = Model.restore(model.save(), max_counts)
  proof saved_run_decides_model(restored, model)
  restored
}

// Trains a copy of the model without a pause.
fn trained_at_once(model: Model, sweeps: Size) -> Model {
  claim identical(model.after_sweeps(sweeps), result)

  var whole = copy model
  whole.train(sweeps)
  whole
}

pub type Step = train(Size) | save_and_restore | place(List<Text>)

fn sweeps_in(step: Step) -> Size {
  match step {
    :train(sweeps) => sweeps
    :save_and_restore | :place(_) => 0
  }
}

// However a run's sweeps are split among calls, however often it's saved and restored, and whatever
// is placed on the way, it ends as one that never paused.
pub fn run_with_pauses(edit model: Model, steps: [Step], max_counts: Size) fails RestoreError {
  claim if (old model).is_restorable(max_counts) { succeeds }
  claim if succeeds and steps.sum(sweeps_in) <= Size.largest() {
    if trained_at_once(old model, steps.sum(sweeps_in)) returns whole { identical(model, whole) }
  }

  for at, step in steps {
    invariant if (old model).is_restorable(max_counts) { model.is_restorable(max_counts) }
    invariant identical((old model).after_sweeps(steps[..at].sum(sweeps_in)), model)

    proof sweeps_add_up(old model, steps[..at].sum(sweeps_in), sweeps_in(step))
    match step {
      :train(sweeps) => model.train(sweeps)
      :save_and_restore => model = save_and_restore(model, max_counts)
      :place(tokens) => _ = model.place(tokens)
    }
  }
}

proof fn sweeps_add_up(model: Model, first: Int, second: Int) {
  require first >= 0, second >= 0
  claim if model.after_sweeps(first) is some(paused) {
    identical(paused.after_sweeps(second), model.after_sweeps(first + second))
  }
}

pub type Change = train(Size) | add(List<List<Text>>, List<Anchor>) | merge(Int, Int)

// Returns the model after a change, which it may have refused.
fn changed(model: Model, change: Change) -> Model {
  var next = copy model
  match change {
    :train(sweeps) => next.train(sweeps)
    :add(documents, anchors) => _ = next.add(documents, anchors) catch _ { return next }
    :merge(from, into) => next.merge(from, into) catch _ {}
  }

  next
}

// The same additions, merges and sweeps end in the same model, wherever it's saved and restored on
// the way. A step that's none saves and restores `paused` alone.
pub fn grow_with_pauses(edit paused: Model, edit whole: Model, steps: [Change?], max_counts: Size)
    fails RestoreError {
  claim if identical(old paused, old whole) { identical(paused, whole) }

  for step in steps {
    if step is some(change) {
      paused = changed(paused, change)
      whole = changed(whole, change)
    } else {
      paused = save_and_restore(paused, max_counts)
    }
  }
}

// However its documents and anchors were split into batches, a model keeps what a new model of them
// all would. `input` starts with the first documents, and gathers the batches that are accepted.
pub fn grow_in_batches(
  edit input: Input,
  options: Options,
  take rng: random.Rng,
  changes: [Change],
) -> Model fails BadAnchor {
  claim if succeeds { result.is_of(input.documents, input.rules) }

  input.rules = Rules.of(options)
  var model = Model.new(input.documents, options, rng)
  for change in changes {
    match change {
      :train(sweeps) => model.train(sweeps)
      :add(documents, anchors) => {
        _ = model.add(documents, anchors) catch _ { continue }
        input.documents.extend(documents)
        input.rules.anchors.extend(anchors)
      }
      :merge(from, into) => model.merge(from, into) catch _ {}
    }
  }

  model
}
