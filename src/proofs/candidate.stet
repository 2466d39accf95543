// Shows that a module which was passed always has a pass that counts.
part of candidate

// Passes can't all take each other's place, so one is left to count.
proof fn some_pass_is_chosen(rule: RepeatedPass, attempts: [Attempt], pass: Attempt) {
  require attempts.has(pass), pass.outcome != :failed
  claim any chosen in attempts {
    chosen.module == pass.module and is_chosen(rule, attempts, chosen)
  }

  // It's the one that is left after comparing them in turn.
  prove chosen_pass(rule, attempts, pass).module == pass.module
}

spec fn chosen_pass(rule: RepeatedPass, attempts: [Attempt], pass: Attempt) -> Attempt {
  claim result.module == pass.module and (result == pass or attempts.has(result))
  claim if pass.outcome != :failed { is_chosen(rule, attempts, result) }

  last = attempts.last() else return pass
  so_far = chosen_pass(rule, attempts[..attempts.size - 1], pass)
  if last.module == pass.module and last.outcome != :failed and is_preferred(rule, last, so_far) {
    last
  } else {
    so_far
  }
}
