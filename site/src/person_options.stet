// The people whom a lab head's dialog offers.
import ../../src/people { AccountStatus, Person }

// By name, with the lab head who is choosing last.
pub view PersonOptions(accounts: List<Person>) {
  for person in accounts.sorted_by(it => (it.is_me, it.name.lower_ascii())) {
    <PersonOption id={person.id} name={person.name} status={person.status}/>
  }
}

// A founder whose invitation was withdrawn has no account, and so no status.
pub view PersonOption(id: Text, name: Text, status: AccountStatus?) {
  <option value={id}>
    {if status == :disabled { "{name} (disabled)" } else { name }}
  </option>
}
