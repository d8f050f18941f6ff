{"farm":28,"version":"with_orders","moves":[{"place":[0,0]},{"place":[1,1]},{"place":[2,2]},{"place":[3,3]},"sow",{"draw":0},{"draw":0},{"draw":0},{"draw":0},{"harvest":0},{"draw":1},{"harvest":1},{"draw":2},{"draw":2},{"harvest":2},{"draw":3},{"draw":3},{"draw":3},{"draw":3},{"draw":3},{"draw":3},{"harvest":3},"end_year","take_order",{"place":[0,0]},{"place":[1,1]},{"place":[2,2]},{"place":[3,3]},"sow",{"draw":0},{"harvest":0},{"draw":1},{"draw":1},{"draw":1},{"harvest":1},{"draw":2},{"draw":2},{"harvest":2},{"draw":3},{"draw":3},{"draw":3},{"harvest":3},"end_year",{"place":[0,0]},{"place":[1,1]},{"place":[2,2]},{"place":[3,3]},"sow",{"draw":0},{"draw":0},{"harvest":0},{"draw":1},{"draw":1},{"draw":1},{"draw":1},{"draw":1},{"draw":1},{"harvest":1},{"draw":2},{"draw":2},{"draw":2},{"harvest":2},{"draw":3},{"draw":3},{"draw":3},{"draw":3},{"draw":3},{"draw":3},{"draw":3},{"draw":3},{"draw":3},{"draw":3},{"harvest":3},"end_year","take_order",{"place":[0,0]},{"place":[1,1]},{"place":[2,2]},{"place":[3,3]},"sow",{"draw":0},{"draw":0},{"draw":0},{"draw":0},{"draw":0},{"harvest":0},{"draw":1},{"draw":1},{"draw":1},{"draw":1},{"draw":1},{"draw":1},{"harvest":1},{"draw":2},{"draw":2},{"draw":2},{"draw":2},{"draw":2},{"harvest":2},{"draw":3},{"draw":3},{"draw":3},{"draw":3},{"draw":3},{"draw":3},{"draw":3},{"draw":3},{"draw":3},{"draw":3},{"draw":3},{"draw":3},{"draw":3},{"draw":3},{"draw":3},{"draw":3},{"harvest":3},"end_year",{"place":[0,0]},{"place":[1,1]},{"place":[2,2]},{"place":[3,3]},"sow",{"draw":0},{"draw":0},{"harvest":0},{"draw":1},{"harvest":1},{"draw":2},{"draw":2},{"draw":2},{"draw":2},{"draw":2},{"draw":2},{"draw":2},{"harvest":2},{"draw":3},{"draw":3},{"draw":3},{"draw":3},{"draw":3},{"harvest":3},"end_year","take_order",{"place":[0,0]},{"place":[1,1]},{"place":[2,2]},{"place":[3,3]},"sow",{"draw":0},{"draw":0},{"draw":0},{"harvest":0},{"draw":1},{"draw":1},{"draw":1},{"draw":1},{"draw":1},{"harvest":1},{"draw":2},{"draw":2},{"draw":2},{"draw":2},{"harvest":2},{"draw":3},{"draw":3},{"draw":3},{"harvest":3},"end_year",{"place":[0,0]},{"place":[1,1]},{"place":[2,2]},{"place":[3,3]},"sow",{"draw":0},{"draw":0},{"draw":0},{"harvest":0},{"draw":1},{"draw":1},{"draw":1},{"draw":1},{"draw":1},{"harvest":1},{"draw":2},{"draw":2},{"draw":2},{"harvest":2},{"draw":3},{"draw":3},{"draw":3},{"draw":3},{"harvest":3},"end_year","take_order",{"place":[0,0]},{"place":[1,1]},{"place":[2,2]},{"place":[3,3]},"sow",{"draw":0},{"draw":0},{"draw":0},{"draw":0},{"draw":0},{"draw":0},{"draw":0},{"draw":0},{"draw":0},{"draw":0},{"draw":0},{"harvest":0},{"draw":1},{"draw":1},{"harvest":1},{"draw":2},{"draw":2},{"draw":2},{"draw":2},{"harvest":2},{"draw":3},{"draw":3},{"draw":3},{"harvest":3},"end_year",{"place":[0,0]},{"place":[1,1]},{"place":[2,2]},{"place":[3,3]},"sow",{"draw":0},{"draw":0},{"draw":0},{"draw":0},{"draw":0},{"draw":0},{"harvest":0},{"draw":1},{"harvest":1},{"draw":2},{"draw":2},{"draw":2},{"harvest":2},{"draw":3},{"draw":3},{"draw":3},{"draw":3},{"draw":3},{"draw":3},{"draw":3},{"draw":3},{"draw":3},{"harvest":3},"end_year","take_order",{"place":[0,0]},{"place":[1,1]},{"place":[2,2]},{"place":[3,3]},"sow",{"draw":0},{"draw":0},{"draw":0},{"draw":0},{"draw":0},{"draw":0},{"draw":0},{"draw":0},{"draw":0},{"draw":0},{"harvest":0},{"draw":1},{"harvest":1},{"draw":2},{"draw":2},{"draw":2},{"harvest":2},{"draw":3},{"draw":3},{"draw":3},{"draw":3},{"draw":3},{"draw":3},{"draw":3},{"draw":3},{"draw":3},{"draw":3},{"draw":3},{"harvest":3},"end_year",{"place":[0,0]},{"place":[1,1]},{"place":[2,2]},{"place":[3,3]},"sow",{"draw":0},{"draw":0},{"draw":0},{"draw":0},{"harvest":0},{"draw":1},{"draw":1},{"draw":1},{"draw":1},{"draw":1},{"draw":1},{"harvest":1},{"draw":2},{"draw":2},{"harvest":2},{"draw":3},{"draw":3},{"draw":3},{"draw":3},{"draw":3},{"draw":3},{"draw":3},{"draw":3},{"harvest":3},"end_year",{"place":[0,0]},{"place":[1,1]},{"place":[2,2]},{"place":[3,3]},"sow",{"draw":0},{"harvest":0},{"draw":1},{"draw":1},{"harvest":1},{"draw":2},{"draw":2},{"draw":2},{"draw":2},{"draw":2},{"draw":2},{"harvest":2},{"draw":3},{"draw":3},{"draw":3},{"draw":3},{"draw":3},{"draw":3},{"draw":3},{"draw":3},{"draw":3},{"draw":3},{"draw":3},{"draw":3},{"draw":3},{"draw":3},{"draw":3},{"draw":3},{"draw":3},{"draw":3},{"draw":3},{"draw":3},{"harvest":3},"end_year"],"pauses":{"bitten_at":[null,null,null,null]}}
