// Numbers each list of fragment keys, so that comparing two takes one step however long they are.
part of tree

// Stands for the keys of the fragments around a node, up to its host parent.
type Scope = distinct Int

// The scope of a node that's in no keyed fragment.
const top_scope = Scope(0)

// The list of keys that a Scope stands for.
spec type FragmentKeys = no_keys | inside(FragmentKeys, Text)

spec fn FragmentKeys.within(self, key: Text?) -> FragmentKeys {
  if key is some(given) { :inside(self, given) } else { self }
}

type Scopes {
  numbers: Map<(Scope, Text), Scope> = Map(),
  meanings: ProofOnly<List<FragmentKeys>> = proof_only([:no_keys]),
}
  // Each scope stands for one list of keys, and no two stand for the same.
  claim @meanings.size == @numbers.size + 1 and @meanings[0] == :no_keys
  claim every j in 0..@meanings.size {
    every i in 0..j { @meanings[i] != @meanings[j] }
  }
  claim every i, entry in @numbers.entry_list() {
    outer = Int(entry.key.0)
    Int(entry.value) == i + 1
      and 0 <= outer <= i
      and @meanings[i + 1] == :inside(@meanings[outer], entry.key.1)
  }

// The scope of a fragment's children.
fn Scopes.inner(edit self, outer: Scope, fragment_key: Text?) -> Scope {
  proved require @has(outer)
  claim @extends(old self) and @has(result)
  claim @keys_of(result) == (old self).keys_of(outer).within(fragment_key)

  key = fragment_key else return outer
  @meanings = proof_only(
    if @numbers.has((outer, key)) { @meanings } else { @meanings + [:inside(@keys_of(outer), key)] }
  )
  @numbers.get_or_insert((outer, key), Scope(@numbers.size + 1))
}

spec fn Scopes.has(self, scope: Scope) -> Bool { 0 <= Int(scope) < @meanings.size }

spec fn Scopes.keys_of(self, scope: Scope) -> FragmentKeys {
  @meanings.get(Int(scope)) else :no_keys
}

spec fn Scopes.extends(self, earlier: Scopes) -> Bool { earlier.meanings.is_prefix_of(@meanings) }
