// The ways that have been found, and their stars. The fields are private, so the page can only add
// to them by showing the round that won.
import json { Json }
import ./board { Place }
import ./levels { Level }
import ./round { Round }
import ./way { Way, way_of }

// `places` is the arrangement that first won by this way.
pub data Find { way: Way, places: List<Place>, has_star: Bool }

// Each level's finds are in the order that they were made.
pub type Collection { levels: Map<Text, List<Find>> = Map() }
  // No way is counted twice.
  claim every _, finds in @levels {
    every later in 0..finds.size {
      every earlier in 0..later { finds[earlier].way != finds[later].way }
    }
  }
  // Nothing takes away a found way or a star, or changes a way's place in the list or its picture.
  claim every method {
    every id: Text { keeps(old @finds(id), @finds(id)) }
  }

pub Collection is Json

spec fn keeps(before: [Find], after: [Find]) -> Bool {
  before.size <= after.size and every at, find in before {
    after[at].way == find.way
      and after[at].places == find.places
      and (if find.has_star { after[at].has_star })
  }
}

pub fn Collection.new() -> Collection {
  claim result.levels.is_empty()

  Collection {}
}

pub fn Collection.finds(self, id: Str) -> List<Find> { @levels.get(id) else [] }

spec fn Collection.has_way(self, id: Str, way: Way) -> Bool {
  any find in @finds(id) { find.way == way }
}

spec fn Collection.has_star(self, id: Str, way: Way) -> Bool {
  any find in @finds(id) { find.way == way and find.has_star }
}

pub data Score { found: Int, ways: Int, stars: Int }

// The ways and stars of these levels together.
pub fn Collection.score(self, counted: [Level]) -> Score {
  Score {
    found: counted.sum(level => @finds(level.id).size),
    ways: counted.sum(level => level.design.wins.size),
    stars: counted.sum(level => @finds(level.id).count(find => find.has_star)),
  }
}

pub type Star = earned | had_already | withheld

// What a win added to the collection.
pub data Reward { is_new: Bool, star: Star }

// Returns none, and does nothing, unless the round has been won on a level that has ways.
pub fn Collection.note_win(edit self, round: Round) -> Reward? {
  spec won_id = round.level.id
  spec won_way = way_of(round.board)
  spec counts = round.phase == :won and round.level.design.has_ways()

  // A win finds its way, and stars it if there was no help. Nothing else is found or starred.
  claim every id: Text, way: Way {
    @has_way(id, way) == (old @has_way(id, way) or (counts and id == won_id and way == won_way))
  }

  claim every id: Text, way: Way {
    @has_star(id, way)
      == (old @has_star(id, way)
        or (counts and id == won_id and way == won_way and not round.is_helped))
  }

  // A win with help, a miss and a pour that's left unfinished never add to anyone's stars.
  claim if round.is_helped
      or not round.level.design.puzzle.is_solved_by(round.board)
      or round.phase != :won {
    every id: Text, way: Way {
      if @has_star(id, way) { old @has_star(id, way) }
    }
  }

  // The reward says just what was added, and a new way's picture is the arrangement that won.
  claim (result is not none) == counts
  claim if result is some(reward) {
    reward.is_new == not old @has_way(won_id, won_way)
      and (reward.star == :had_already) == old @has_star(won_id, won_way)
      and (reward.star == :withheld) == not @has_star(won_id, won_way)
      and (if reward.is_new { @finds(won_id).last()?.places == round.board.places() })
  }

  if round.phase != :won or not round.level.design.has_ways() { return none }
  var finds = @finds(round.level.id)
  reward = add_win(edit finds, Find {
    way: way_of(round.board),
    places: round.board.places(),
    has_star: not round.is_helped,
  })

  @levels[round.level.id] = finds
  reward
}

fn add_win(edit finds: List<Find>, take won: Find) -> Reward {
  star: Star = if won.has_star { :earned } else { :withheld }
  at = finds.find_where(find => find.way == won.way) else {
    finds.push(won)
    return Reward { is_new: true, star }
  }

  if finds[at].has_star { return Reward { is_new: false, star: :had_already } }
  finds[at].has_star = won.has_star
  Reward { is_new: false, star }
}
