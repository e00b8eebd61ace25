import server/scenarios
import ./fixtures { three_paddocks }
import ./main { play }
import ./paddocks

with scenarios

test "a one-way quote is for two different paddocks that its owner can see" {
  play(() => {
    farm = three_paddocks()
    farm.di.send(Server.paddocks.set_on_board(farm.ridge, false))
    farm.bo.send(Server.quotes.set_one_way_quote(farm.herd, farm.bore, farm.river, 1_500))
    for id in [copy farm.bore, copy farm.ridge, "nowhere"] {
      expect farm.bo.send(Server.quotes.set_one_way_quote(farm.herd, farm.bore, id, 1)) fails _
      expect farm.bo.send(Server.quotes.set_one_way_quote(farm.herd, id, farm.bore, 1)) fails _
    }
  })
}
