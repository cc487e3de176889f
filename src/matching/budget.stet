// Shares a search's time between placing factors and looking ahead. A look can cost more than it
// saves, so a quick search takes none, and a slow one pays for its looks with the tries that it has
// made. None of these numbers changes which match is found.

// A search counts as slow after this many tries for each pair of a pattern's and a term's factors.
const patience_per_pair = 4

// A trial may place this many factors for each that the search has.
const trial_tries_per_try = 16

// If a trial runs out, the next waits until the search has made this many times as many tries.
const back_off = 2

// `patience` is how many tries a search makes before its first look, and between two full looks.
pub type Budget {
  patience: Int,
  tries: Int = 0,
  last_hopeful_try: Int = 0,
  trial_tries_left: Int = 0,
}

pub fn Budget.new(pattern_size: Size, term_size: Size) -> Budget {
  Budget { patience: patience_per_pair * pattern_size * term_size }
}

pub fn Budget.count_try(edit self) { @tries += 1 }

pub fn Budget.is_search_slow(self) -> Bool { @tries > @patience }

pub fn Budget.is_full_look_due(self) -> Bool { @tries > @last_hopeful_try + @patience }

pub fn Budget.put_off_full_look(edit self) { @last_hopeful_try = @tries }

pub fn Budget.start_trial(edit self) { @trial_tries_left = trial_tries_per_try * @tries }

// Returns false if the trial has run out.
pub fn Budget.take_trial_try(edit self) -> Bool {
  if @trial_tries_left == 0 { return false }
  @trial_tries_left -= 1
  true
}

pub fn Budget.end_trial(edit self) {
  if @trial_tries_left == 0 { @patience = back_off * @tries }
}
