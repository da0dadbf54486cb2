pub fn gains_of(filter: Filter) -> Gains {
  Gains.of(filter, Response.of(filter) else panic("it's stable"))
}
