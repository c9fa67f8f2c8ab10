// Checks what the lists of tracts and kept lots say besides their land: names, and house types.
import ./faults { Faults }
import ./keeping { Request }
import ./site { Site }

pub fn check_names(given: Site, requests: [Request], edit faults: Faults) {
  for name in repeated(given.blocks.flat_map(block => block.tracts.map(tract => copy tract.name))) {
    faults.add("tract {name}", "is listed more than once")
  }

  for id in repeated(requests.map(request => copy request.id)) {
    faults.add("lot {id}", "is listed more than once")
  }

  for request in requests {
    if not given.blocks.any(block => block.name == request.block) {
      faults.add(request.label(), "is in an unknown block, {request.block}")
    }

    if not given.houses.any(house => house.name == request.house) {
      faults.add(request.label(), "has an unknown house type, {request.house}")
    }
  }
}

pub fn check_caps(given: Site, requests: [Request], edit faults: Faults) {
  for house in given.houses {
    count = requests.count(request => request.house == house.name)
    if house.cap is some(cap) and count > cap {
      lots = count.with_noun("kept lot", "kept lots")
      faults.add("house type {house.name}", "is on {lots}, and its cap is {cap}")
    }
  }
}

fn repeated(names: [Text]) -> List<Text> {
  var counts = Map<Text, Int>()
  for name in names { counts.increment(name) }
  counts.keys().filter(name => counts[name] > 1)
}
