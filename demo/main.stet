// Prints what one unmount would remove, or why it would be refused.

import grants
import unmount { Refusal, Snapshots }

fn main() -> u8 {
  [folder, namespace, id_text] = Env.args() else return usage()
  id = id_text.to_u64() else return usage()

  snapshots = Snapshots.load(grants.readable("{folder}"))
  copies = snapshots.reach(namespace, id) catch Refusal(refusal) {
    Console.print("Refused:\n{refusal}")
    return 3
  }

  Console.print("Would remove:")
  for mount in copies { Console.print("{mount}") }
  0
}

fn usage() -> u8 {
  Log.line("usage: demo FOLDER NAMESPACE MOUNT_ID")
  2
}
