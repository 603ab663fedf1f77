// The rules that every change has to pass before it's saved. Each is proved of every route, and
// invariants.stet has their conditions, in the same order. They can't share a loop or a helper,
// since stet needs each one's `proved require` on the very next line, in `rules` itself.
part of state

pub State is saved_state.Stored {
  // Stops a request whose key was revoked after it began. Admins' tokens aren't stored.
  fn check_caller(self, user: saved_state.AppUser, _now: Moment) {
    if user.key_hash is not none and not @is_active(user.id) {
      fail error.new(401, code: "key_revoked")
    }
  }

  fn rules(before: State, after: State, edit tx: Tx) {
    // A new table won't compile until it's listed here, so think about which rules it needs.
    State {
      keys: _,
      requirements: _,
      groups: _,
      messages: _,
      originals: _,
      previews: _,
      entries: _,
      repairs: _,
      recalls: _,
      attempts: _,
      rejections: _,
    } = after

    // ## Originals and groups

    kept_originals = tx.keeps_rule(
      "an original is never changed or lost",
      invariants.keeps_originals(before, after),
    )
    proved require kept_originals

    kept_groups = tx.keeps_rule(
      "a group holds one sender's messages",
      invariants.groups_by_sender(before, after),
    )
    proved require kept_groups

    kept_claims = tx.keeps_rule(
      "nobody takes a group that another agent holds",
      invariants.respects_claims(before, after, tx.user_id, tx.now),
    )
    proved require kept_claims

    // ## Attempts

    kept_attempts =
      tx.keeps_rule("every attempt is recorded", invariants.records_attempts(before, after))
    proved require kept_attempts

    kept_senders = tx.keeps_rule(
      "a repair only touches its sender's messages",
      invariants.stays_with_sender(before, after),
    )
    proved require kept_senders

    kept_offers = tx.keeps_rule(
      "each new attempt is offered to the workers",
      invariants.offers_attempts(before, after, tx.now),
    )
    proved require kept_offers

    // ## Previews and releases

    kept_previews =
      tx.keeps_rule("a preview never changes", invariants.keeps_previews_fixed(before, after))
    proved require kept_previews

    kept_releases = tx.keeps_rule(
      "a release is what its preview showed",
      invariants.releases_as_previewed(before, after, tx.user_id, tx.now),
    )
    proved require kept_releases

    kept_fields = tx.keeps_rule(
      "a release was checked against the current required fields",
      invariants.releases_under_current_fields(before, after),
    )
    proved require kept_fields

    kept_repairs =
      tx.keeps_rule("a repair has its preview's rules", invariants.records_repairs(before, after))
    proved require kept_repairs

    // ## Leases and reports

    kept_reports = tx.keeps_rule(
      "a released message waits for a report",
      invariants.awaits_reports(before, after),
    )
    proved require kept_reports

    kept_due_soon = tx.keeps_rule(
      "a released message is offered again within five minutes",
      invariants.offers_again_soon(before, after, tx.now),
    )
    proved require kept_due_soon

    kept_leases =
      tx.keeps_rule("a lease is never forgotten", invariants.remembers_leases(before, after))
    proved require kept_leases

    // ## Automatic repairs

    kept_turning_on = tx.keeps_rule(
      "only a group's holder turns its repair on",
      invariants.only_holder_turns_on(before, after, tx.user_id, tx.now),
    )
    proved require kept_turning_on

    kept_automation = tx.keeps_rule(
      "only an arrival or a holder's backlog is repaired automatically, by its group's repair",
      invariants.only_automates_as_turned_on(before, after, tx.user_id, tx.now),
    )
    proved require kept_automation

    kept_no_repeats = tx.keeps_rule(
      "no rule is repeated automatically",
      invariants.never_repeats_a_rule(before, after),
    )
    proved require kept_no_repeats

    kept_work = tx.keeps_rule(
      "an automatic fresh start drops no work",
      invariants.drops_no_work_automatically(before, after),
    )
    proved require kept_work

    // ## Recalls

    kept_recalls = tx.keeps_rule(
      "only a waiting attempt is recalled, with its repair",
      invariants.only_recalls_waiting(before, after),
    )
    proved require kept_recalls

    kept_recalled_off = tx.keeps_rule(
      "no automatic repair is a recalled one",
      invariants.automates_nothing_recalled(before, after),
    )
    proved require kept_recalled_off

    kept_versions = tx.keeps_rule(
      "no attempt builds on a recalled repair",
      invariants.builds_on_nothing_recalled(before, after),
    )
    proved require kept_versions

    // Only tests skip a proof, which package.stet sees to.
    if not tx.skips_proof {
      proved require if invariants.has_true_previews(before) { invariants.has_true_previews(after) }
      proved require if invariants.has_true_previews(before) {
        invariants.sends_only_what_passes(before, after)
      }
    }
  }
}
