// A chain that the search is partway through.

import ./account { Account }
import ./chain { Step, verb }
import ./version { Views }

// All that decides how a chain can go on. Chains that reach the same state go on to show the same
// faults.
pub data State<Stored: Key + Owned> {
  record: Stored,
  phase: Int,
  account: Account,
  // The maker and the kind of each step that's still to be blamed. Two chains that differ only in
  // these both have to be followed, since a declaration may excuse just one of them.
  suspects: List<(Text, Text)> = [],
}

// Notes who made each step that will be blamed for a loss, once a version comes that sees it.
pub fn State.name_suspects(edit self, steps: [Step]) {
  claim identical(self, State { ..old self, suspects: @suspects })

  @suspects = @account.blamed_steps()
    .map(step => (steps[step - 1].version, Text(verb(steps[step - 1].action))))
}

// A chain so far, without its read.
pub data Trail<Stored: Key + Owned> {
  steps: List<Step>,
  updates: Size,
  state: State<Stored>,
  views: Views,
}

// Remembers the defaults that any of these versions shows.
pub fn Trail.note_defaults(edit self, readers: [Int]) {
  claim identical(@views, old @views) and identical(@state.record, (old self).state.record)
  claim identical(@state.account, Account {
    ..(old self).state.account,
    defaults: @state.account.defaults,
  })

  for reader in readers {
    if @views.get(reader) is some(view) { @state.account.defaults.note(reader, view) }
  }
}
