// Remembers who was found to have no options, and where anything has happened since. Late in a run
// most turns go to agents who are stuck, and this saves scoring them again at the same places.

import ./places { PlaceId }
import ./population { AgentId }

internal type StuckMemo {
  // How many moves, trades and changes of capacity there have been.
  pub readonly time: Int,
  // For each place, the time of the last move or trade in sight of it, or change of its capacity.
  pub readonly disturbed_at: List<Int>,
  // For each agent, the time when it was last found to have no options, or -1.
  pub readonly stuck_at: List<Int>,
}
  claim every time in @stuck_at { time <= @time }
  claim every time in @disturbed_at { time <= @time }

internal fn StuckMemo.new(place_count: Size, agent_count: Size) -> StuckMemo {
  StuckMemo {
    time: 0,
    disturbed_at: List.filled(place_count, 0),
    stuck_at: List.filled(agent_count, -1),
  }
}

internal fn StuckMemo.note_stuck(edit self, agent: AgentId) { @stuck_at[agent] = @time }

// Whether nothing has happened anywhere since an agent was found stuck.
internal fn StuckMemo.is_still_stuck(self, agent: AgentId) -> Bool { @stuck_at[agent] == @time }

// Whether nothing has happened at either of two places since an agent was found stuck.
internal fn StuckMemo.rules_out(self, agent: AgentId, from: PlaceId, to: PlaceId) -> Bool {
  max(@disturbed_at[from], @disturbed_at[to]) <= @stuck_at[agent]
}

// Has those who were stuck try some places again.
internal fn StuckMemo.disturb(edit self, area: [PlaceId]) {
  proved require every place in area { place < @disturbed_at.size }
  claim @time == old @time + 1 and @stuck_at == old @stuck_at
  claim @disturbed_at.size == old @disturbed_at.size
  claim every place, time in @disturbed_at {
    time == if area.has(place) { @time } else { (old @disturbed_at)[place] }
  }

  @time += 1
  for place in area { @disturbed_at[place] = @time }
}
