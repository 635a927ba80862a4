// Proofs about state.stet. `State.rules` shows that each change keeps what a new server starts
// with.
part of state

pub proof fn new_state_keeps_separations() { claim State {}.keeps_separations() }

pub proof fn new_state_keeps_chains() { claim State {}.keeps_chains() }

pub proof fn a_correction_is_in_its_sources_story(state: State, id: Str) {
  require state.keeps_chains()
  claim if state.corrections.row(id) is some(correction) {
    state.story_row(id) == state.story_row(correction.source)
  }
}
