# Museum Light Allowance

A server that collects gallery light readings, follows objects through their moves, totals each one's exposure and forecasts when it should return to storage.
