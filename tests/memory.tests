// Memory may follow the most that was registered at one time, but not all that has come and gone.
import tasks
import withdrawable { Entry, Registry }

type Menu = Registry<Int, Int, Int>

const core = -1
const key_count = 400
const crowd_size = 100

// This is over twice what core's keys and one crowd need. Keeping even one word for each visit
// would take more than all of it.
const memory_limit = 300_000

// What each owner in a crowd does, while the crowd is at one key.
type Step =
  | register(Bundle)
  | replace(Bundle)
  | suspend
  | resume
  | suspend_all
  | resume_all
  | withdraw

// A claim on one of core's keys is refused.
type Bundle = empty | shared_key | shared_and_own_keys | claim_on_shared_key

data Tour { steps: [Step; 4], has_new_names: Bool, is_reversed: Bool, is_hidden: Bool }

fn Tour.entries(self, bundle: Bundle, key: Int, owner: Int) -> List<Entry<Int, Int>> {
  shared = Entry<Int, Int> { key, value: owner, priority: if @is_hidden { -1 } else { 0 } }
  match bundle {
    :empty => []
    :shared_key => [shared]
    :shared_and_own_keys => [shared, Entry { ..shared, key: (owner + 1) * key_count + key }]
    :claim_on_shared_key => [Entry { ..shared, is_exclusive: true }]
  }
}

fn Tour.visit(self, edit menu: Menu, key: Int) {
  first = if @has_new_names { key * crowd_size } else { 0 }
  var crowd = List.filled_by(crowd_size, number => first + number)
  for owner in crowd {
    _ = menu.register(owner, []) catch _ {}
  }

  for step in @steps {
    if @is_reversed { crowd.reverse() }
    for owner in crowd {
      // A call may be refused, or name an owner that has left, and that mustn't keep memory either.
      _ = match step {
        :register(bundle) => menu.register(owner, @entries(bundle, key, owner))
        :replace(bundle) => menu.replace(owner, @entries(bundle, key, owner))
        :suspend => menu.suspend(owner)
        :resume => menu.resume(owner)
        :suspend_all => menu.suspend_all([owner])
        :resume_all => menu.resume_all([owner])
        :withdraw => menu.withdraw(owner)
      } catch _ {}
    }
  }

  if @has_new_names {
    for owner in crowd {
      _ = menu.withdraw(owner) catch _ {}
    }
  }
}

test "whatever a crowd does at each key in turn, memory follows what's registered" (tour: Tour) {
  tasks.isolated(limits: tasks.Limits { memory: memory_limit }, () => {
    var menu = Menu.new()
    _ = menu.register(core, List.filled_by(key_count, key => Entry<Int, Int> { key, value: core }))
    for key in 0..key_count { tour.visit(edit menu, key) }
  })
}
