part of chime

spec fn is_word(word: [u8]) -> Bool {
  word.size > 0 and every byte in word { byte > ' ' }
}

proof fn joined_words_read_back(words: [[u8]]) {
  require every word in words { is_word(word) }
  claim words.join(" ").word_list() == words

  if words.size > 1 {
    joined_words_read_back(words[1..])
    join_from_the_front(words)
    first_word_is_read(words[0], " " + words[1..].join(" "))
    space_is_skipped(words[1..].join(" "))
  } else if words.size == 1 {
    first_word_is_read(words[0], [])
  }
}

proof fn join_from_the_front(words: [[u8]]) {
  require words.size > 1
  claim words.join(" ") == words[0] + " " + words[1..].join(" ")

  if words.size > 2 { join_from_the_front(words[..words.size - 1]) }
}

proof fn first_word_is_read(word: [u8], rest: [u8]) {
  require is_word(word), rest.size == 0 or rest[0] == ' '
  claim (word + rest).word_list() == [word] + rest.word_list()
}

proof fn space_is_skipped(rest: [u8]) { claim (" " + rest).word_list() == rest.word_list() }
