// Why a request was refused, and how the client is told.

// Where one of a layout's fittings leaves the cloth.
pub data Place { fitting: Text, x: Int, y: Int }

// `no_cloth` has a place only for a layout. A command has just one position, which it gave itself.
pub table Refusal  | message: Str | word: Str = name {
  unknown          | "there's no such command"
  arguments        | "the command has the wrong number of arguments"
  bad_name         | "a name is 1 to 32 letters, digits, dashes or underscores"
  bad_number       | "a number is malformed or out of range"
  too_long         | "the line or the layout is too long"
  bad_line         | "a line isn't a well-formed row, inlet, vent, sensor, cue or gel"
  bad_cue          | "a cue must name an inlet after the first, and then a sensor"
  ragged           | "every row must have the same number of cells"
  too_big          | "the layout has too many cells, inlets, vents or sensors"
  incomplete       | "a layout needs cloth, an inlet and a vent"
  no_cloth(Place?) | "there's no cloth at that position"
  duplicate        | "a name, an inlet's cue or the gel time is given twice"
  exists           | "a mold already has that name"
  no_mold          | "there's no such mold"
  no_valve         | "the mold has no such inlet or vent"
  untested         | "no inlet opens until the leak test has passed"
  automatic        | "automatic control has the valves"
  would_stall      | "automatic control would hold no inlet open"
  mixed            | "the leak test can't be run once an inlet has opened"
  set              | "the resin has set"
  testing          | "a leak test is already running"
  stopping         | "the server is shutting down"
  full             | "the server has no room"
}

pub fn Refusal.reply(self) -> Text {
  var reply = "err {@word} {@message}"
  if self is :no_cloth(some(place)) { reply.add(" name={place.fitting} x={place.x} y={place.y}") }
  reply
}
