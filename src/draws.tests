// Random choices that the generated tests share.
import random

pub fn pick<T: Copy>(edit rng: random.Rng, choices: [T]) -> T { choices[rng.below(choices.size)] }

pub fn in_any_case(edit rng: random.Rng, word: Str) -> Text {
  pick(edit rng, [word, word.lower_ascii(), word.upper_ascii()])
}

pub fn draw_values(edit rng: random.Rng, choices: [Str], at_least: Int) -> List<Text> {
  List.filled_by(at_least + rng.below(3), _ => pick(edit rng, choices))
}

pub fn draw_hash(edit rng: random.Rng) -> Text { "{rng.below(10)}{rng.below(1 << 24).hex(6)}" }
