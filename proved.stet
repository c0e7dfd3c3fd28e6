// The laws that are about several calls. Each makes the real calls, and nothing calls it. This file
// has no `pub module` line, so the package's users can't import it.

import random
import ./lda/options { Anchor, Input, Options, Rules }
import ./topics { BadAnchor, Model, RestoreError, saved_run_decides_model }

// A model that's saved and restored is the same model, down to its place in the random numbers.
pub fn save_and_restore(model: Model, max_counts: Size) -> Model fails RestoreError {
  claim succeeds == model.is_restorable(max_counts)
  claim if succeeds { identical(result, model) }

  restored = Model.restore(model.save(), max_counts)
  proof saved_run_decides_model(restored, model)
  restored
}

// What can happen to a model.
pub type Step =
  | train(Size)
  | add(List<List<Text>>, List<Anchor>)
  | merge(Int, Int)
  | place(List<Text>)
  | save_and_restore

// Makes a step's call, and returns false if that's an addition or a merge that's refused.
fn take_step(edit model: Model, step: Step, max_counts: Size) -> Bool fails RestoreError {
  match step {
    :train(sweeps) => model.train(sweeps)
    :add(documents, anchors) => _ = model.add(documents, anchors) catch _ { return false }
    :merge(from, into) => model.merge(from, into) catch _ { return false }
    :place(tokens) => _ = model.place(tokens)
    :save_and_restore => model = save_and_restore(model, max_counts)
  }

  true
}

fn sweeps_in(step: Step) -> Size {
  if step is :train(sweeps) { sweeps } else { 0 }
}

// Trains a copy of the model without a pause.
fn trained_at_once(model: Model, sweeps: Size) -> Model {
  claim identical(model.after_sweeps(sweeps), result)

  var whole = copy model
  whole.train(sweeps)
  whole
}

// However a run's sweeps are split among calls, however often it's saved and restored, and whatever
// is placed on the way, it ends as one that never paused.
pub fn run_with_pauses(edit model: Model, steps: [Step], max_counts: Size) fails RestoreError {
  proved require every step in steps { step is :train(_) | :place(_) | :save_and_restore }
  claim if (old model).is_restorable(max_counts) { succeeds }
  claim if succeeds and steps.sum(sweeps_in) <= Size.largest() {
    if trained_at_once(old model, steps.sum(sweeps_in)) returns whole { identical(model, whole) }
  }

  for at, step in steps {
    invariant if (old model).is_restorable(max_counts) { model.is_restorable(max_counts) }
    invariant identical((old model).after_sweeps(steps[..at].sum(sweeps_in)), model)

    proof sweeps_add_up(old model, steps[..at].sum(sweeps_in), sweeps_in(step))
    _ = take_step(edit model, step, max_counts)
  }
}

proof fn sweeps_add_up(model: Model, first: Int, second: Int) {
  require first >= 0, second >= 0
  claim if model.after_sweeps(first) is some(paused) {
    identical(paused.after_sweeps(second), model.after_sweeps(first + second))
  }
}

// The same additions, merges and sweeps end in the same model, wherever it's saved and restored on
// the way. Only `paused` is saved and restored.
pub fn grow_with_pauses(edit paused: Model, edit whole: Model, steps: [Step], max_counts: Size)
    fails RestoreError {
  claim if identical(old paused, old whole) { identical(paused, whole) }

  for step in steps {
    _ = take_step(edit paused, step, max_counts)
    if step is not :save_and_restore { _ = take_step(edit whole, step, max_counts) }
  }
}

// However its documents and anchors were split into batches, a model keeps what a new model of them
// all would. `input` starts with the first documents, and gathers the batches that are accepted.
pub fn grow_in_batches(
  edit input: Input,
  options: Options,
  take rng: random.Rng,
  steps: [Step],
  max_counts: Size,
) -> Model fails BadAnchor | RestoreError {
  claim if succeeds { result.is_of(input.documents, input.rules) }

  input.rules = Rules.of(options)
  var model = Model.new(input.documents, options, rng)
  for step in steps {
    is_accepted = take_step(edit model, step, max_counts)
    if is_accepted and step is :add(documents, anchors) {
      input.documents.extend(documents)
      input.rules.anchors.extend(anchors)
    }
  }

  model
}
