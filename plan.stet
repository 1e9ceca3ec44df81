// Planning the unmount of whole trees.

part of unmount

// One mount to unmount, and the other copies that go with it.
pub data Step { mount: Mount, other_copies: List<Mount> }

Step is Shown {
  fn text(self) -> Text {
    var text = "unmount {@mount}"
    for other in @other_copies { text.add("\n  also {other}") }
    text
  }
}

// The steps, in the order to take them.
pub data Plan { steps: List<Step> }

Plan is Shown {
  fn text(self) -> Text { @steps.map(step => "{step}").join("\n") }
}

// Plans the unmount of these mounts and all that are under them, which are the *wanted* mounts. It
// refuses if no order of steps would remove them all.
pub fn Snapshots.plan(self, names: [MountName]) -> Plan fails UnknownMount | Refusal {
  claim never panics
  claim terminates

  // The first unknown mount is named, before any refusal.
  claim (fails UnknownMount(_)) == any name in names { @get(name.0, name.1) is none }
  claim if fails UnknownMount(error) { @is_first_unknown(names, error) }

  // Each step unmounts a wanted mount that isn't still buried, and removes just the copies that are
  // left of its reach. None of those is busy or still covered.
  claim if succeeds { @can_follow(names, result.steps) }

  // Of the wanted mounts that could go, it takes the highest id in the first namespace.
  claim if succeeds {
    @are_in_order(result.steps, mount => @is_wanted(names, mount))
  }

  // Every affected mount is removed once, and no other mount is.
  claim if succeeds {
    every mount: Mount {
      result.steps.count(step => step.removes(mount)) == Int(@is_affected(names, mount))
    }
  }

  // It only refuses if every order of steps would leave a wanted mount.
  claim if fails Refusal(_) {
    every steps: List<Step> {
      if @can_follow(names, steps) { @leaves_wanted(names, steps) }
    }
  }

  // A refusal names at least one mount, and none twice. It names the causes if there are any, and
  // otherwise the mounts that are still covered or buried once the steps have run out.
  claim if fails Refusal(refusal) { refusal.blockers.size >= 1 }
  claim if fails Refusal(refusal) {
    if @has_cause(names) {
      @names_causes(names, refusal)
    } else {
      any steps: List<Step> { @names_stuck(names, steps, refusal) }
    }
  }

  wanted = @wanted_by(names)
  (steps, gone) = @take_steps(wanted)
  if not gone.has_all(wanted) {
    prove @leaves_wanted(names, steps) by {
      prove every id in wanted {
        @is_wanted(names, @mounts.at(id)) and gone.has(id) == is_removed(steps, @mounts.at(id))
      }
    }

    prove every others: List<Step> {
      if @can_follow(names, others) { @leaves_wanted(names, others) }
    } by {
      no_order_gets_further(self, names, steps, gone, others)
    }

    fail @refuse_plan(wanted, gone, proof_only(names), proof_only(steps))
  }

  prove every from: Mount {
    if @is_wanted(names, from) {
      every mount: Mount {
        if @leads_to(from, mount) { is_removed(steps, mount) }
      }
    }
  } by {
    reach_stays_inside(self, gone, from)
  }

  prove every mount: Mount {
    steps.count(step => step.removes(mount)) == Int(@is_affected(names, mount))
  } by {
    removed_once(self, names, steps, mount)
  }

  Plan { steps }
}
