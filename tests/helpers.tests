// Short ways to write designs.

import nestrand { Level }

pub fn level(name: Str, count: Int, within: Str = "") -> Level {
  Level { name, count, within: words(within) }
}

fn words(text: Str) -> List<Text> { text.words().map(word => "{word}") }
