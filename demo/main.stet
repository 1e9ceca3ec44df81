// Prints what one unmount would remove, or a plan for whole trees, or why it would be refused.

import grants
import io
import unmount { MountName, Refusal, Snapshots }

fn main() -> u8 {
  args = Env.args()
  match args {
    [folder, namespace, id] => print_reach(folder, namespace, id)
    ["--plan", folder, ..] => print_plan(folder, args[2..].map(arg => "{arg}"))
    else => usage()
  } catch Refusal(refusal) {
    Console.print("Refused:\n{refusal}")
    3
  }
}

fn print_reach(folder: Setting, namespace: Str, id_text: Str) -> u8 {
  id = id_text.to_u64() else return usage()
  copies = load(folder).reach(namespace, id)
  Console.print("Would remove:")
  for mount in copies { Console.print("{mount}") }
  0
}

fn print_plan(folder: Setting, pairs: [Text]) -> u8 {
  var names = List<MountName>()
  for pair in pairs.chunks(2) {
    [namespace, id] = pair else return usage()
    names.push((namespace, id.to_u64() else return usage()))
  }

  plan = load(folder).plan(names)
  for step in plan.steps { Console.print("{step}") }
  0
}

fn load(folder: Setting) -> Snapshots {
  snapshots = Snapshots.load(grants.readable("{folder}")) catch io.Error(error) {
    // A handle calls its own folder ".", which would mean the current one to the user.
    fail if error.path == "." { io.Error { ..error, path: "{folder}" } } else { error }
  }

  for name in snapshots.passed_over { Log.line("passed over {name}") }
  snapshots
}

fn usage() -> u8 {
  Log.line("usage: demo FOLDER NAMESPACE MOUNT_ID")
  Log.line("       demo --plan FOLDER [NAMESPACE MOUNT_ID]...")
  2
}
