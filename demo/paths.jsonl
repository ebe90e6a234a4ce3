{"trip":"across the hall","old_length":11.434,"waypoints":[{"at":[1,1,0]},{"at":[3,3,0]},{"at":[6,3,0]},{"at":[9,1,0]},{"at":[11,1,0]}]}
{"trip":"to bed","old_length":25.4792,"waypoints":[{"at":[1,1,0]},{"at":[3,3,0]},{"at":[6,3,0]},{"at":[9,4,0]},{"at":[12,3,0]},{"at":[12,3,0],"door":"kitchen door"},{"at":[14,4,0]},{"at":[15.5,1,0]},{"at":[15.5,1,3],"ladder":"loft ladder"},{"at":[14,3,3]},{"at":[13,5,3]}]}
{"trip":"up the ramp","old_length":18.4826,"waypoints":[{"at":[11,5,0]},{"at":[9,5,0]},{"at":[9,4,0]},{"at":[6,3,0]},{"at":[3,6,0]},{"at":[3,8,1]},{"at":[3,10,2]},{"at":[5,13,2]}]}
