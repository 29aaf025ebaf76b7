// A terminal that can stop taking output, as a console does while Scroll Lock is on.
import system { Stdout }
import tasks

pub shared port ScrollLock = Key { set, is_on }

pub data Key { is_down: Bool = false }

pub fn Key.set(edit self, is_down: Bool) { @is_down = is_down }
pub fn Key.is_on(self) -> Bool { @is_down }

pub data LockableOutput {}

pub LockableOutput is Stdout {
  forward flush

  // This blocks every task, so that nothing more happens before the program is killed.
  fn write(self, data: [u8]) {
    if ScrollLock.is_on() { tasks.quit(137) }
    Stdout.write(data)
  }

  fn write_unbuffered(self, data: [u8], more_ms: Int) -> Stdout.write_unbuffered {
    while ScrollLock.is_on() {
      if tasks.sleep(10ms) is not :woke { return :canceled }
    }

    Stdout.write_unbuffered(data, more_ms)
  }
}
