// Ways to stop a run partway through.
import fake_net
import server/scenarios { HostProcess, wait }
import /src/main { greeted_by }

pub type Ending = ctrl_c | killed | power_cut

// A wait, in tenths of a second.
pub type Tenths = Int where 1 <= it <= 200

pub data Interruption { after_greeting: Tenths, ending: Ending }
pub type Interruptions = List<Interruption> where 1 <= it.size <= 4

pub fn interrupt(process: HostProcess, interruption: Interruption) {
  wait(greeted_by + 1s + 100ms * interruption.after_greeting)
  match interruption.ending {
    :ctrl_c => process.signal(:int)
    :killed => process.signal(:kill)
    :power_cut => scenarios.power_loss()
  }
}

// The devices finish what they were sent, and give up on a run that never hung up.
pub fn let_devices_settle() {
  wait(5s)
  fake_net.reset_connections()
}
