// A browser's tabs share what's saved, and a slot follows their changes by itself, with one gap.
import json { Json }
import storage

// A slot whose last save failed stops following the other tabs, and its next would erase their
// work. So once another tab saves anything, this has the slot give up what it couldn't save, and
// take what's saved under its key.
pub helper rejoin<T: Json + Copy + Owned>(slot: storage.slot<T>, key: Str, on.outside_change) {
  task follow {
    loop {
      await Window.wait_for(["storage"])
      if not slot.has_failed { continue }
      slot.set(json.try_decode<T>(Storage.get(:local, key) else "") else continue)
      on.outside_change()
    }
  }
}
