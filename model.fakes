// A small grid with a pin and a ban.
pub fn pinned_grid() -> Model {
  var model = Model.grid(4, 3, 3, 0.8)
  model.pin(0, 2)
  model.forbid(5, 0)
  model
}
