// Short ways to write scenes in tests, and the scenes that several of them use.
import ./scene { Action, Kind, Lock, Scene, Step }

pub fn ann(action: Action) -> Step { Step { role: :ann, action } }
pub fn ben(action: Action) -> Step { Step { role: :ben, action } }
pub fn cal(action: Action) -> Step { Step { role: :cal, action } }

pub fn exclusive_lock(kind: Kind) -> Lock { Lock { kind, mode: :exclusive } }
pub fn shared_lock(kind: Kind) -> Lock { Lock { kind, mode: :shared } }

// Ann opens the file as `a` and locks it. After `rest`, a newcomer tries for the same lock.
pub fn locked_then(kind: Kind, rest: [Step]) -> Scene {
  lock = exclusive_lock(kind)
  var steps: List<Step> = [ann(:open(:a)), ann(:lock(:a, lock))]
  steps.extend(rest)
  Scene { steps, attempt: lock }
}

pub fn stray_close(kind: Kind) -> Scene { locked_then(kind, [ann(:open(:b)), ann(:close(:b))]) }
pub fn forgotten_child(kind: Kind) -> Scene { locked_then(kind, [ann(:fork(:cal)), ann(:exit)]) }

// Ann and Ben share a lock, Ann fails to make hers exclusive, and Ben leaves.
pub fn refused_upgrade(kind: Kind) -> Scene {
  steps: List<Step> = [
    ann(:open(:a)),
    ann(:lock(:a, shared_lock(kind))),
    ben(:open(:b)),
    ben(:lock(:b, shared_lock(kind))),
    ann(:lock(:a, exclusive_lock(kind))),
    ben(:exit),
  ]

  Scene { steps, attempt: exclusive_lock(kind) }
}
