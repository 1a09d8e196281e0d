# tolerances

Shares an error allowance among many remote values, giving restless ones more slack so that totals
stay accurate with fewer updates sent.
