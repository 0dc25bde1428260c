// Lemmas about a list that names some of the radios, each once and in any order.
import ../channel { Radio }

pub spec fn are_distinct(radios: [Radio]) -> Bool {
  every later in 0..radios.size {
    every at in 0..later { radios[at] != radios[later] }
  }
}

// Adding up over the list is adding up over all the radios, if the others have nothing to add.
pub proof fn sums_agree(radios: [Radio], by_place: [Int], by_radio: [Int]) {
  decreases radios.size
  require are_distinct(radios) and by_place.size == radios.size
  require every place in 0..radios.size {
    radios[place] < by_radio.size and by_radio[radios[place]] == by_place[place]
  }

  require every radio in 0..by_radio.size {
    by_radio[radio] == 0 or any place in 0..radios.size { radios[place] == radio }
  }

  claim by_place.sum() == by_radio.sum()

  if radios.size > 0 {
    last = radios.size - 1
    sums_agree(radios[..last], by_place[..last], by_radio.with_item_at(radios[last], 0))
  }
}

pub proof fn counts_agree(radios: [Radio], by_place: [Bool], by_radio: [Bool]) {
  decreases radios.size
  require are_distinct(radios) and by_place.size == radios.size
  require every place in 0..radios.size {
    radios[place] < by_radio.size and by_radio[radios[place]] == by_place[place]
  }

  require every radio in 0..by_radio.size {
    not by_radio[radio] or any place in 0..radios.size { radios[place] == radio }
  }

  claim by_place.count(is_set => is_set) == by_radio.count(is_set => is_set)

  if radios.size > 0 {
    last = radios.size - 1
    counts_agree(radios[..last], by_place[..last], by_radio.with_item_at(radios[last], false))
  }
}

// These are the radios that hold a message.
pub spec fn names_waiting(radios: [Radio], queues: [Int]) -> Bool {
  are_distinct(radios)
    and (every place in 0..radios.size {
      radios[place] < queues.size and queues[radios[place]] > 0
    })
    and every radio in 0..queues.size {
      queues[radio] <= 0 or any place in 0..radios.size { radios[place] == radio }
    }
}

pub proof fn counts_waiting(radios: [Radio], queues: [Int]) {
  require names_waiting(radios, queues)
  claim radios.size == queues.count(queue => queue > 0)

  counts_agree(radios, radios.map(_ => true), queues.map(queue => queue > 0))
}
