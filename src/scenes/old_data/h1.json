{"serial":"h1","design":"twin","status":"in_rework","since":"2027-01-08T06:25:10.873Z","needs_inspection":false,"jobs":[{"fault":{"type":"swap","pins":["A.1","A.2"]},"steps":[{"step":4,"skill":"repin","action":{"type":"pull","pin":"A.2"}},{"step":5,"skill":"repin","action":{"type":"move","from":"A.1","to":"A.2"}},{"step":6,"skill":"repin","action":{"type":"insert","pin":"A.1"}}]}],"reinsertions":{},"replacements":{},"worn_pins":[],"last_design_change":{"from":"door","supervisor":"old-sol","at":"2027-01-08T06:25:10.873Z"}}