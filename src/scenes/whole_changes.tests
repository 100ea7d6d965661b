// Rule 13: a chain, a join or a bond's move is saved whole or not at all.
import json
import server/scenarios
import ../main { with_server }
import ./steps {
  Crowded, add_cats, all_in, animals_and_bonds, approved_home, bond, bond_of, foster_in, place,
  set_needs, staff, try_to_join,
}

with scenarios

test "a chain whose last step is refused moves nobody" {
  with_server(() => {
    crowded = Crowded()
    set_needs(crowded.newcomer, ["recovery"])
    refused = crowded.carry_out()
    expect refused.int_at("step") == 2 and refused.text_at("obstacles.0.need") == "recovery"
    expect crowded.is_untouched()
  })
}

test "whatever fails, a chain is saved whole or not at all, and can be retried" {
  with_server(() => {
    (crowded, ann) = (Crowded(), staff().with_header("idempotency-key", "key"))
    reply = simulate(() => crowded.carry_out(ann))
    expect crowded.is_done() or (reply.end is not :status(204) and crowded.is_untouched())
    expect crowded.carry_out(ann).status() == 204 and crowded.is_done()
  })
}

test "whatever fails, a bond is placed whole or not at all" {
  with_server(() => {
    (home, cats) = (approved_home(places: 3), add_cats(3))
    _ = bond(cats)
    reply = simulate(() => place(cats[1], home))
    expect all_in(cats, home) or (reply.end is not :status(204) and all_in(cats, none))
  })
}

test "whatever fails, a join is saved whole or not at all, and can be retried" {
  with_server(() => {
    (a, b) = (approved_home(places: 3), approved_home())
    (cats, pip) = (List.filled_by(each(1, 2), _ => foster_in(a)), foster_in(b))
    if cats.size == 2 { _ = bond(cats) }
    before = animals_and_bonds()
    ann = staff().with_header("idempotency-key", "key")
    reply = simulate(() => try_to_join(pip, cats[0], ann))
    after = animals_and_bonds()

    retried = try_to_join(pip, cats[0], ann)
    expect retried.status() == 200 and retried.json_at("animal_ids") == json.encode(cats + [pip])
    expect all_in(cats + [pip], a) and bond_of(pip) == retried.text_at("id")
    done = animals_and_bonds()
    expect after == done or (reply.end is not :status(200) and after == before)
  })
}
