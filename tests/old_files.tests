// Files that earlier versions of the package wrote. A round trip would still pass if a field or a
// case were renamed, and left these unreadable.
import bytes { Bytes }
import codec
import forget { Erasable, History, Redaction, Saved, View }
import json { Json }
import ./helpers { Person }

// The files hold this type, so it can't change along with the shop of the other tests.
type Payment = paid(who: Person?, cents: i16)

Payment is Json, Bytes

Payment is Erasable {
  Subject = Person

  fn subjects(self) -> List<Person> {
    if self is :paid(some(who), _) { [who] } else { [] }
  }

  fn without(self, _who: Person) -> Redaction<Payment> {
    :paid(_, cents) = self
    :stand_in(:paid(none, cents))
  }
}

data Sales { revenue: Int = 0 }

Sales is View<Payment> {
  fn apply(edit self, event: Payment) {
    :paid(_, cents) = event
    @revenue += cents
  }

  fn protected_totals(self) -> Map<Text, Int> { Map.of_pairs([("revenue", @revenue)]) }
}

fn restored(saved: Saved<Payment>) -> History<Payment, Sales> {
  History.restore(Map.of_pairs([("sales", Sales {})]), saved)
}

test "a history that an earlier version saved can be restored and erased" {
  text = `{"entries":["blank",{"stand_in":{"paid":[null,500]}},{"original":{"paid":["bob",70]}},`
    + `{"original":{"paid":["cat",5]}}],"snapshot_positions":[2],"holds":{`
    + `"on_subjects":[["bob",["lawsuit"]]],"on_ranges":[{"name":"audit","start":1,"end":3}]}}`
  var history = restored(json.decode<Saved<Payment>>(text))
  expect history.snapshots[0].views["sales"].revenue == 500
  expect history.holds_on(2) == ["audit", "lawsuit"]
  expect history.erase([:bob, :cat]).replaced == [3]
  expect history.requests().is_empty()
}

test "bytes that were saved before there was a register open with an empty one" {
  sample = "g7dwc7yr7YIfTTyfYsASJmFHbGF3c3VpdGBBAmPArnPBFV3CQ/ngGfQBwVkiwkP5wBImGEY="
  encoded = codec.from_base64(sample) else panic("the sample is base64")
  history = restored(bytes.try_decode<Saved<Payment>>(encoded) else panic("it can't be read"))
  expect history.entries == [:blank, :stand_in(:paid(none, 500)), :original(:paid(:bob, 70))]
  expect history.holds_on(2) == ["lawsuit"] and history.requests().is_empty()
}
