// What the tests put in the file of phrases and the progress file.

pub const calls = "Opponent behind | ¡Atrás!\nNobody near | ¡Solo!\n"

// What the report says if the first of those was missed.
pub const first_miss = "Still being missed\n  ¡Atrás!  (Opponent behind)\n"

pub const number_lines: List<Text> = [
  "One | Uno", "Two | Dos", "Three | Tres", "Four | Cuatro", "Five | Cinco", "Six | Seis",
  "Seven | Siete",
]

// A file of phrases with the first `count` of those.
pub fn numbers(count: Size) -> Text { number_lines[..count].join("\n") }

pub const one_at_five = "5 | One | Uno\n"
pub const two_at_three = "3 | One | Uno\n3 | Two | Dos\n"
