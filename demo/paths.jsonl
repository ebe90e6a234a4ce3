{"trip":"across the hall","path":"new","old_length":11.434,"new_length":10,"floor_check":{"old":"passed","new":"passed"},"waypoints":[{"at":[1,1,0]},{"at":[11,1,0]}]}
{"trip":"to bed","path":"new","old_length":25.4792,"new_length":22.9285,"floor_check":{"old":"passed","new":"passed"},"waypoints":[{"at":[1,1,0]},{"at":[12,3,0]},{"at":[12,3,0],"door":"kitchen door"},{"at":[15.5,1,0]},{"at":[15.5,1,3],"ladder":"loft ladder"},{"at":[13,5,3]}]}
{"trip":"up the ramp","path":"new","old_length":18.4826,"new_length":12.638,"floor_check":{"old":"passed","new":"passed"},"waypoints":[{"at":[11,5,0]},{"at":[6,6,0]},{"at":[5.4286,10,2]},{"at":[5,13,2]}]}
