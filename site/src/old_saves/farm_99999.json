{"farm":99999,"moves":[{"place":[0,0]},{"place":[1,1]},{"place":[2,2]},{"place":[3,3]},"sow",{"draw":0},{"draw":0},{"draw":0},{"draw":0},{"draw":0},{"draw":0},{"draw":0},{"draw":0},{"draw":0},{"draw":0},{"draw":0},{"draw":0},{"draw":1},{"draw":2},{"draw":2},{"draw":2},{"draw":2},{"draw":3},{"draw":3},{"draw":3},{"harvest":0},{"harvest":1},{"harvest":2},{"harvest":3},"end_year",{"place":[0,0]},{"place":[1,1]},{"place":[2,2]},{"place":[3,3]},"sow",{"draw":0},{"draw":0},{"draw":0},{"draw":1},{"draw":1},{"draw":1},{"draw":1},{"draw":2},{"draw":2},{"draw":2},{"draw":3},{"draw":3},{"harvest":0},{"harvest":1},{"harvest":2},{"harvest":3},"end_year",{"place":[0,0]},{"place":[1,1]},{"place":[2,2]},{"place":[3,3]},"sow",{"draw":0},{"draw":1},{"draw":2},{"draw":2},{"draw":2},{"draw":2},{"draw":2},{"draw":2},{"draw":2},{"draw":3},{"draw":3},{"draw":3},{"draw":3},{"harvest":0},{"harvest":1},{"harvest":2},{"harvest":3},"end_year",{"place":[0,0]},{"place":[1,1]},{"place":[2,2]},{"place":[3,3]},"sow",{"draw":0},{"draw":0},{"draw":0},{"draw":0},{"draw":1},{"draw":1},{"draw":1},{"draw":1},{"draw":1},{"draw":1},{"draw":2},{"draw":2},{"draw":3},{"draw":3},{"draw":3},{"draw":3},{"draw":3},{"draw":3},{"draw":3},{"harvest":0},{"harvest":1},{"harvest":2},{"harvest":3},"end_year",{"place":[0,0]},{"place":[1,1]},{"place":[2,2]},{"place":[3,3]},"sow",{"draw":0},{"draw":0},{"draw":1},{"draw":1},{"draw":1},{"draw":2},{"draw":2},{"draw":2},{"draw":2},{"draw":2},{"draw":2},{"draw":2},{"draw":2},{"draw":3},{"draw":3},{"draw":3},{"draw":3},{"harvest":0},{"harvest":1},{"harvest":2},{"harvest":3},"end_year",{"place":[0,0]},{"place":[1,1]},{"place":[2,2]},{"place":[3,3]},"sow",{"draw":0},{"draw":0},{"draw":1},{"draw":1},{"draw":1},{"draw":1},{"draw":2},{"draw":2},{"draw":3},{"draw":3},{"draw":3},{"draw":3},{"draw":3},{"draw":3},{"draw":3},{"harvest":0},{"harvest":1},{"harvest":2},{"harvest":3},"end_year",{"place":[0,0]},{"place":[1,1]},{"place":[2,2]},{"place":[3,3]},"sow",{"draw":0},{"draw":0},{"draw":0},{"draw":0},{"draw":0},{"draw":0},{"draw":0},{"draw":1},{"draw":1},{"draw":1},{"draw":1},{"draw":1},{"draw":1},{"draw":1},{"draw":1},{"draw":2},{"draw":3},{"draw":3},{"draw":3},{"draw":3},{"draw":3},{"draw":3},{"draw":3},{"draw":3},{"draw":3},{"draw":3},{"draw":3},{"harvest":0},{"harvest":1},{"harvest":2},{"harvest":3},"end_year",{"place":[0,0]},{"place":[1,1]},{"place":[2,2]},{"place":[3,3]},"sow",{"draw":0},{"draw":1},{"draw":1},{"draw":1},{"draw":2},{"draw":2},{"draw":3},{"draw":3},{"draw":3},{"draw":3},{"draw":3},{"draw":3},{"draw":3},{"harvest":0},{"harvest":1},{"harvest":2},{"harvest":3},"end_year",{"place":[0,0]},{"place":[1,1]},{"place":[2,2]},{"place":[3,3]},"sow",{"draw":0},{"draw":0},{"draw":0},{"draw":0},{"draw":0},{"draw":1},{"draw":1},{"draw":1},{"draw":1},{"draw":1},{"draw":1},{"draw":1},{"draw":1},{"draw":1},{"draw":2},{"draw":2},{"draw":2},{"draw":2},{"draw":3},{"draw":3},{"draw":3},{"draw":3},{"draw":3},{"draw":3},{"draw":3},{"draw":3},{"draw":3},{"draw":3},{"harvest":0},{"harvest":1},{"harvest":2},{"harvest":3},"end_year",{"place":[0,0]},{"place":[1,1]},{"place":[2,2]},{"place":[3,3]},"sow",{"draw":0},{"draw":0},{"draw":1},{"draw":1},{"draw":1},{"draw":1},{"draw":1},{"draw":2},{"draw":3},{"draw":3},{"draw":3},{"draw":3},{"harvest":0},{"harvest":1},{"harvest":2},{"harvest":3},"end_year",{"place":[0,0]},{"place":[1,1]},{"place":[2,2]},{"place":[3,3]},"sow",{"draw":0},{"draw":1},{"draw":1},{"draw":2},{"draw":2},{"draw":2},{"draw":2},{"draw":3},{"draw":3},{"draw":3},{"draw":3},{"draw":3},{"draw":3},{"draw":3},{"draw":3},{"draw":3},{"harvest":0},{"harvest":1},{"harvest":2},{"harvest":3},"end_year",{"place":[0,0]},{"place":[1,1]},{"place":[2,2]},{"place":[3,3]},"sow",{"draw":0},{"draw":0},{"draw":1},{"draw":1},{"draw":1},{"draw":2},{"draw":3},{"draw":3},{"draw":3},{"draw":3},{"draw":3},{"draw":3},{"harvest":0},{"harvest":1},{"harvest":2},{"harvest":3},"end_year"]}
