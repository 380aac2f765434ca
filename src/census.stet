// Decides which of the keys at one collapsed path are data, such as ids, and so are collapsed too.
// Names always are.

import ./history { Extent, History }

// A key with a digit in it is called an id here, and any other a word. A record can have many
// optional fields, so it takes much more to show that words are data. The README gives these rules.
const min_ids = 4
const min_words = 16
const min_word_turnover = 5  // Times as many different words as an object has keys.
const min_made_up_words = 8

// The keys of the objects at one collapsed path, and the names in the lists there.
pub data Census {
  objects: Int,
  are_keys_interchangeable: Bool,
  are_names_interchangeable: Bool,
  keys: Map<Text, History> = Map(),
  names: Map<Text, History> = Map(),  // By their steps, as those are written.
  disputed_words: Set<Text> = Set(),  // Only one old copy had these, in some request.
  totals: Totals = Totals {},
}

pub data Totals {
  keys_seen: Int = 0,
  ids: Int = 0,  // These three count different rare keys.
  words: Int = 0,
  made_up_words: Int = 0,
}

// Works out `totals`, once all of the keys are in.
pub fn Census.count_totals(self) -> Totals {
  var totals = Totals {}
  for key, history in @keys {
    totals.keys_seen += history.seen
    if not @is_rare(history) { continue }
    if is_id(key) {
      totals.ids += 1
    } else {
      totals.words += 1
      if history.seen == 1 and @disputed_words.has(key) { totals.made_up_words += 1 }
    }
  }

  totals
}

pub fn Census.has_changing_keys(self) -> Bool {
  @keys.any((key, history) => @is_collapsed(key, history))
}

// How much of the key is judged by itself. Returns none if it isn't collapsed.
pub fn Census.extent_of_key(self, key: Str) -> Extent? {
  claim if result is some(:nothing) {
    @are_keys_interchangeable or (@keys.get(key) is some(known) and known.seen == 1)
  }

  claim if result is some(:presence) { @keys.get(key) is some(known) and not known.is_compared }

  history = @keys[key]
  if not @is_collapsed(key, history) { return none }
  is_real_word = not is_id(key) and not @are_words_made_up()
  history.extent(@are_keys_interchangeable, is_real_word)
}

pub fn Census.extent_of_name(self, step: Str) -> Extent {
  @names[step].extent(@are_names_interchangeable, is_real_word: false)
}

fn Census.is_collapsed(self, key: Str, history: History) -> Bool {
  if @are_keys_interchangeable { return true }
  if not @is_rare(history) { return false }
  if is_id(key) { return @totals.ids >= min_ids }
  if history.seen == 1 and @are_words_made_up() { return true }
  @totals.words >= min_words and @totals.words >= min_word_turnover * (@totals.keys_seen / @objects)
}

fn Census.is_rare(self, history: History) -> Bool { history.seen <= @objects / 2 }

fn Census.are_words_made_up(self) -> Bool { @totals.made_up_words >= min_made_up_words }

pub fn is_id(key: Str) -> Bool { key.bytes.any(byte => byte.is_digit()) }
