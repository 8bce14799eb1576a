import server/scenarios
import ./scenes { new_agency, with_server }

test "a page has from 1 to 200 items" with scenarios {
  with_server(() => {
    ann = new_agency("ann")
    for list in ["/flights", "/days", "/outages"] {
      statuses = [0, 1, 200, 201].map(limit => ann.get("{list}?limit={limit}").status())
      expect statuses == [400, 200, 200, 400]
    }
  })
}
