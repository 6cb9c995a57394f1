# Made-up callouts for a test of the pagers.
routine 1200010   Drill at 7 tonight
urgent  1200006/1 Chimney fire, 14 Mill Rd
routine 1200021   Hose test Saturday
urgent  1200000/1 Engine 2 respond
urgent  1200003/0
