// The laws that are about several calls. Each makes the real calls, and nothing calls it. This file
// has no `pub module` line, so the package's users can't import it.

import ./topics { Model, RestoreError, snapshot_decides_model }

// A model that's saved and restored is the same model, down to its place in the random numbers.
pub fn save_and_restore(model: Model, max_counts: Size) -> Model fails RestoreError {
  claim succeeds == model.is_restorable(max_counts)
  claim if succeeds { identical(result, model) }

  restored = Model.restore(model.save(), max_counts)
  proof snapshot_decides_model(restored, model)
  restored
}

// Trains a copy of the model without a pause.
fn trained_at_once(model: Model, sweeps: Size) -> Model {
  claim identical(model.after_sweeps(sweeps), result)

  var whole = copy model
  whole.train(sweeps)
  whole
}

// However a run's sweeps are split among calls, it ends as one that never paused.
pub fn train_with_pauses(edit model: Model, stretches: [Size]) {
  claim if trained_at_once(old model, stretches.sum()) returns whole { identical(model, whole) }

  for at, sweeps in stretches {
    invariant model.sweeps == old model.sweeps + stretches[..at].sum()
    invariant identical((old model).after_sweeps(stretches[..at].sum()), model)

    proof sweeps_add_up(old model, stretches[..at].sum(), sweeps)
    model.train(sweeps)
  }
}

proof fn sweeps_add_up(model: Model, first: Int, second: Int) {
  require first >= 0, second >= 0
  claim if model.after_sweeps(first) is some(paused) {
    identical(paused.after_sweeps(second), model.after_sweeps(first + second))
  }
}
