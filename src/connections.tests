const usual = Terms { walk: 240, max_wait: 900 }

fn offer(arrivals: [Time], departures: [Time]) -> Offer {
  Offer { arrivals: Times.of(arrivals), departures: Times.of(departures) }
}

fn harms(better: Offer, worse: Offer) -> List<(Time, Harm)> {
  setbacks(better, worse, usual).map(found => (found.better.arrives, found.harm))
}

test "the exact walking time is enough, and a second less isn't" {
  departures = Times.of([1240, 3000])
  expect attempt(1000, departures, usual).leaves == 1240
  late = attempt(1001, departures, usual)
  expect late.leaves == 3000 and late.missed == 1240 and late.wait() == 1759
}

test "the longest accepted wait still connects, and a second more doesn't" {
  expect harms(offer([0], [240]), offer([0], [1140])) == [(0, :slower(900))]
  expect harms(offer([0], [240]), offer([0], [1141])) == [(0, :broken)]
}

test "a bus that now arrives too late for the walk breaks its connection" {
  expect harms(offer([0], [300, 3900]), offer([61], [300, 3900])) == [(0, :broken)]
}

test "a new connection doesn't hide a lost one" {
  (early, late) = (offer([0, 3600], [300]), offer([0, 3600], [3900]))
  expect early.connection_count(usual) == late.connection_count(usual)
  expect harms(early, late) == [(0, :broken)]
}

test "a connection breaks when its first bus is gone" {
  expect harms(offer([0, 3600], [300, 3900]), offer([0], [300, 3900])) == [(3600, :broken)]
}

test "two buses that move together still connect" {
  expect harms(offer([0, 3600], [300, 3900]), offer([600, 4200], [900, 4500])) == []
}

test "a connection that was already slow can get slower, or strand its rider" {
  expect harms(offer([0], [2000]), offer([0], [2600])) == [(0, :slower(600))]
  expect harms(offer([0], [2000]), offer([0], [])) == [(0, :broken)]
  expect harms(offer([0], []), offer([], [])) == []
}

test "whoever could connect, and can't from any bus near theirs, is reported" (
  old_offer: (List<u8>, List<u8>),
  new_offer: (List<u8>, List<u8>),
) {
  terms = Terms { walk: 4, max_wait: 15 }
  found = setbacks(offer_of(old_offer), offer_of(new_offer), terms)
  still_connecting = connecting_arrivals(new_offer)
  for arrives in connecting_arrivals(old_offer) {
    if not still_connecting.any(other => (Int(other) - arrives).abs() <= 15) {
      expect found.any(one => one.better.arrives == arrives and one.harm == :broken)
    }
  }
}

fn connecting_arrivals(times: (List<u8>, List<u8>)) -> List<u8> {
  Set.of(times.0).keys().filter(arrives => times.1.any(bus => 4 <= Int(bus) - arrives <= 19))
}

fn offer_of(times: (List<u8>, List<u8>)) -> Offer {
  offer(times.0.map(moment => Time(moment)), times.1.map(moment => Time(moment)))
}
