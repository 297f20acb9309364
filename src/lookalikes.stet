// Words and letters that are easily taken for each other.

// Either word of a pair may be swapped for the other.
const word_pairs: List<(Text, Text)> = [
  ("accept", "except"),
  ("advice", "advise"),
  ("affect", "effect"),
  ("angel", "angle"),
  ("bare", "bear"),
  ("board", "broad"),
  ("bought", "brought"),
  ("brake", "break"),
  ("breath", "breathe"),
  ("casual", "causal"),
  ("choose", "chose"),
  ("cloths", "clothes"),
  ("coarse", "course"),
  ("dairy", "diary"),
  ("desert", "dessert"),
  ("ever", "every"),
  ("expect", "except"),
  ("form", "from"),
  ("hear", "here"),
  ("its", "it's"),
  ("knew", "new"),
  ("know", "now"),
  ("later", "latter"),
  ("loose", "lose"),
  ("of", "off"),
  ("own", "won"),
  ("peace", "piece"),
  ("principal", "principle"),
  ("quiet", "quite"),
  ("sacred", "scared"),
  ("stairs", "stares"),
  ("than", "then"),
  ("their", "there"),
  ("there", "three"),
  ("though", "thought"),
  ("though", "through"),
  ("tired", "tried"),
  ("to", "too"),
  ("trail", "trial"),
  ("weather", "whether"),
  ("were", "where"),
  ("whole", "hole"),
  ("whose", "who's"),
  ("would", "wound"),
  ("your", "you're"),
]

// What a scanner makes of the letters on the left.
const misreadings: List<(Text, Text)> = [
  ("m", "rn"),
  ("rn", "m"),
  ("d", "cl"),
  ("cl", "d"),
  ("w", "vv"),
  ("l", "1"),
  ("i", "l"),
  ("h", "b"),
  ("e", "c"),
  ("n", "u"),
  ("u", "n"),
]

// The real words that look like this one. They're written with the given apostrophe, since one of
// another style than the page's would give them away.
pub fn similar_words(word: Str, apostrophe: Str) -> List<Text> {
  straight = word.replace("’", "'")
  var similar = List<Text>()
  for (first, second) in word_pairs {
    if straight == first { similar.push(second.replace("'", apostrophe)) }
    if straight == second { similar.push(first.replace("'", apostrophe)) }
  }

  similar
}

// The word with one of its letters misread, in each way that it could be.
pub fn misread(word: Str) -> List<Text> {
  var spellings = List<Text>()
  for (right, wrong) in misreadings {
    for at in 0..word.size {
      if word.bytes[at..].starts_with(right) {
        spellings.push(word[..at] + wrong + word[at + right.size..])
      }
    }
  }

  spellings
}
