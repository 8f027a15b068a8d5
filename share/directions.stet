// What tells an engineer which setting to go to. An edit to any of it has to be warned of, so the
// server and the page both compare this.
pub data Directions { name: Text, system: Text, instructions: Text }
