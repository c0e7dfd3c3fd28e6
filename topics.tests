// Lets the tests in tests/ read a Model's private fields. The tests themselves belong there.

pub fn tally_of(model: Model) -> Tally { model.tally }
pub fn generator_of(model: Model) -> random.Rng { model.rng }
pub fn priors_of(model: Model) -> Priors { model.priors }
