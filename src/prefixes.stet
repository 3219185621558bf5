// Divides words by their first letter, and crowded letters by longer and longer prefixes.

// `bytes` is the space that the word takes on a page. The letters are shared, since a word is
// copied once for each letter of its prefix.
pub data Word { letters: Frozen<List<Char>>, bytes: Size }

// One prefix. Each branch adds a letter to it. Words and branches keep the order they were given
// in.
pub data Node { words: List<Word>, branches: Map<Char, Node> }

// Whether the word is listed where this chain of branches ends.
spec fn leads_to(node: Node, chain: [Char], word: Word) -> Bool {
  decreases chain.size

  letter = chain.first() else return node.words.has(word)
  node.branches.get(letter) is some(branch) and leads_to(branch, chain[1..], word)
}

// Whether a reader finds the word by choosing its next letter at each step.
spec fn can_find(node: Node, word: Word, depth: Int) -> Bool {
  decreases max(word.letters.size - depth, 0)

  if node.words.has(word) { return true }
  letter = word.letters.get(depth) else return false
  node.branches.get(letter) is some(branch) and can_find(branch, word, depth + 1)
}

// `room` gives the bytes that a prefix's page has for words.
pub fn divide(words: [Word], room: fn([Char]) -> Int) -> Node {
  claim every word in words { can_find(result, word, 0) }
  claim every word: Word, one: [Char], other: [Char] {
    if leads_to(result, one, word) and leads_to(result, other, word) { one == other }
  }

  divide_from(words, 0, room)
}

// The words all begin with the same `depth` letters.
fn divide_from(words: [Word], depth: Size, room: fn([Char]) -> Int) -> Node {
  claim every word in words { can_find(result, word, depth) }
  claim only_lists(result, words)
  claim has_unique_chains(result)

  if depth > 0 and not is_crowded(words, depth, room) { return Node { words, branches: Map() } }

  var branches = Map<Char, Node>()
  for at, word in words {
    invariant every done in words[..at] {
      if done.letters.get(depth) is some(next) { branches.has(next) }
    }

    invariant every next, branch in branches { is_branch_for(branch, words, depth, next) }

    letter = word.letters.get(depth) else continue
    if branches.has(letter) { continue }
    below = words.filter(each => each.letters.get(depth) == letter)
    branches[letter] = divide_from(below, depth + 1, room)
  }

  // A word that is the prefix itself has no branch to go in.
  Node { words: words.filter(word => word.letters.size <= depth), branches }
}

fn is_crowded(words: [Word], depth: Size, room: fn([Char]) -> Int) -> Bool {
  words.size > 1 and words.sum(word => word.bytes) > room(words[0].letters[..depth])
}

spec fn only_lists(node: Node, words: [Word]) -> Bool {
  every word: Word, chain: [Char] {
    if leads_to(node, chain, word) { words.has(word) }
  }
}

spec fn has_unique_chains(node: Node) -> Bool {
  every word: Word, one: [Char], other: [Char] {
    if leads_to(node, one, word) and leads_to(node, other, word) { one == other }
  }
}

spec fn is_branch_for(branch: Node, words: [Word], depth: Int, letter: Char) -> Bool {
  has_unique_chains(branch)
    and (every word in words {
      if word.letters.get(depth) == letter { can_find(branch, word, depth + 1) }
    })
    and (every word: Word, chain: [Char] {
      if leads_to(branch, chain, word) { words.has(word) and word.letters.get(depth) == letter }
    })
}
