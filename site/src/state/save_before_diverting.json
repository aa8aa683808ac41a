{"colony":{"now":44,"credits":13861,"works":{"buildings":[{"kind":"solar_field","site":"gertrude","new_since":0},{"kind":"ice_mine","site":"gertrude","new_since":0},{"kind":"habitat","site":"gertrude","new_since":0},{"kind":"solar_field","site":"gertrude","new_since":0},{"kind":"ice_mine","site":"gertrude","new_since":0},{"kind":"habitat","site":"gertrude","new_since":0},{"kind":"solar_field","site":"gertrude","new_since":0},{"kind":"ice_mine","site":"gertrude","new_since":0},{"kind":"habitat","site":"gertrude","new_since":0},{"kind":"habitat","site":"katherine","new_since":40},{"kind":"habitat","site":"valeria","new_since":40},{"kind":"habitat","site":"imogen","new_since":40}],"cables":[{"from":"gertrude","to":"imogen","new_since":40}]},"roll":{"people":[{"id":0,"born":-80,"place":{"settled":"gertrude"},"chill":0},{"id":1,"born":-133,"place":{"settled":"gertrude"},"chill":0},{"id":2,"born":-186,"place":{"settled":"gertrude"},"chill":0},{"id":3,"born":-91,"place":{"settled":"gertrude"},"chill":0},{"id":4,"born":-144,"place":{"settled":"gertrude"},"chill":0},{"id":5,"born":-197,"place":{"moving":{"from":"gertrude","to":"katherine","left":40,"arrives":45}},"chill":0},{"id":6,"born":-102,"place":{"settled":"gertrude"},"chill":0},{"id":7,"born":-155,"place":{"settled":"gertrude"},"chill":0},{"id":8,"born":-208,"place":{"settled":"gertrude"},"chill":0},{"id":9,"born":-113,"place":{"settled":"gertrude"},"chill":0},{"id":10,"born":-166,"place":{"settled":"gertrude"},"chill":0},{"id":11,"born":-219,"place":{"moving":{"from":"gertrude","to":"katherine","left":40,"arrives":45}},"chill":0},{"id":12,"born":-124,"place":{"settled":"gertrude"},"chill":0},{"id":13,"born":-177,"place":{"settled":"gertrude"},"chill":0},{"id":14,"born":-82,"place":{"settled":"gertrude"},"chill":0},{"id":15,"born":-135,"place":{"settled":"gertrude"},"chill":0},{"id":16,"born":-188,"place":{"settled":"gertrude"},"chill":0},{"id":17,"born":-93,"place":{"moving":{"from":"gertrude","to":"katherine","left":40,"arrives":45}},"chill":0},{"id":18,"born":-146,"place":{"settled":"gertrude"},"chill":0},{"id":19,"born":-199,"place":{"settled":"gertrude"},"chill":0},{"id":20,"born":-104,"place":{"settled":"gertrude"},"chill":0},{"id":21,"born":-157,"place":{"settled":"gertrude"},"chill":0},{"id":22,"born":-210,"place":{"settled":"gertrude"},"chill":0},{"id":23,"born":-115,"place":{"moving":{"from":"gertrude","to":"katherine","left":40,"arrives":45}},"chill":0},{"id":24,"born":-168,"place":{"settled":"gertrude"},"chill":0},{"id":25,"born":-221,"place":{"settled":"gertrude"},"chill":0},{"id":26,"born":-126,"place":{"settled":"gertrude"},"chill":0},{"id":27,"born":-179,"place":{"settled":"gertrude"},"chill":0},{"id":28,"born":-84,"place":{"settled":"gertrude"},"chill":0},{"id":29,"born":-137,"place":{"moving":{"from":"gertrude","to":"katherine","left":40,"arrives":45}},"chill":0},{"id":30,"born":-190,"place":{"settled":"gertrude"},"chill":0},{"id":31,"born":-95,"place":{"settled":"gertrude"},"chill":0},{"id":32,"born":-148,"place":{"settled":"gertrude"},"chill":0},{"id":33,"born":-201,"place":{"settled":"gertrude"},"chill":0},{"id":34,"born":-106,"place":{"settled":"gertrude"},"chill":0},{"id":35,"born":-159,"place":{"moving":{"from":"gertrude","to":"katherine","left":40,"arrives":45}},"chill":0},{"id":36,"born":-212,"place":{"settled":"gertrude"},"chill":0},{"id":37,"born":-117,"place":{"settled":"gertrude"},"chill":0},{"id":38,"born":-170,"place":{"settled":"gertrude"},"chill":0},{"id":39,"born":-223,"place":{"settled":"gertrude"},"chill":0},{"id":40,"born":-128,"place":{"settled":"gertrude"},"chill":0},{"id":41,"born":-181,"place":{"moving":{"from":"gertrude","to":"katherine","left":40,"arrives":45}},"chill":0},{"id":42,"born":-86,"place":{"settled":"gertrude"},"chill":0},{"id":43,"born":-139,"place":{"settled":"gertrude"},"chill":0},{"id":44,"born":-192,"place":{"settled":"gertrude"},"chill":0},{"id":45,"born":-97,"place":{"settled":"gertrude"},"chill":0},{"id":46,"born":-150,"place":{"settled":"gertrude"},"chill":0},{"id":47,"born":-203,"place":{"moving":{"from":"gertrude","to":"katherine","left":40,"arrives":45}},"chill":0},{"id":48,"born":-108,"place":{"settled":"gertrude"},"chill":0},{"id":49,"born":-161,"place":{"settled":"gertrude"},"chill":0},{"id":50,"born":-214,"place":{"settled":"gertrude"},"chill":0},{"id":51,"born":-119,"place":{"settled":"gertrude"},"chill":0},{"id":52,"born":-172,"place":{"settled":"gertrude"},"chill":0},{"id":53,"born":-225,"place":{"moving":{"from":"gertrude","to":"katherine","left":40,"arrives":45}},"chill":0},{"id":54,"born":-130,"place":{"settled":"gertrude"},"chill":0},{"id":55,"born":-183,"place":{"settled":"gertrude"},"chill":0},{"id":56,"born":-88,"place":{"settled":"gertrude"},"chill":0},{"id":57,"born":-141,"place":{"settled":"gertrude"},"chill":0},{"id":58,"born":-194,"place":{"settled":"gertrude"},"chill":0},{"id":59,"born":-99,"place":{"moving":{"from":"gertrude","to":"katherine","left":40,"arrives":45}},"chill":0},{"id":60,"born":-152,"place":{"settled":"gertrude"},"chill":0},{"id":61,"born":-205,"place":{"settled":"gertrude"},"chill":0},{"id":62,"born":-110,"place":{"settled":"gertrude"},"chill":0},{"id":63,"born":-163,"place":{"settled":"gertrude"},"chill":0},{"id":64,"born":-216,"place":{"settled":"gertrude"},"chill":0},{"id":65,"born":-121,"place":{"moving":{"from":"gertrude","to":"katherine","left":40,"arrives":45}},"chill":0},{"id":66,"born":-174,"place":{"settled":"gertrude"},"chill":0},{"id":67,"born":-227,"place":{"settled":"gertrude"},"chill":0},{"id":68,"born":-132,"place":{"settled":"gertrude"},"chill":0},{"id":69,"born":-185,"place":{"settled":"gertrude"},"chill":0},{"id":70,"born":-90,"place":{"settled":"gertrude"},"chill":0},{"id":71,"born":-143,"place":{"moving":{"from":"gertrude","to":"katherine","left":40,"arrives":45}},"chill":0},{"id":72,"born":-196,"place":{"settled":"gertrude"},"chill":0},{"id":73,"born":-101,"place":{"settled":"gertrude"},"chill":0},{"id":74,"born":-154,"place":{"settled":"gertrude"},"chill":0},{"id":75,"born":-207,"place":{"settled":"gertrude"},"chill":0},{"id":76,"born":-112,"place":{"settled":"gertrude"},"chill":0},{"id":77,"born":-165,"place":{"moving":{"from":"gertrude","to":"katherine","left":40,"arrives":45}},"chill":0},{"id":78,"born":-218,"place":{"settled":"gertrude"},"chill":0},{"id":79,"born":-123,"place":{"settled":"gertrude"},"chill":0},{"id":80,"born":-176,"place":{"settled":"gertrude"},"chill":0},{"id":81,"born":-81,"place":{"settled":"gertrude"},"chill":0},{"id":82,"born":-134,"place":{"settled":"gertrude"},"chill":0},{"id":83,"born":-187,"place":{"moving":{"from":"gertrude","to":"katherine","left":40,"arrives":45}},"chill":0},{"id":84,"born":-92,"place":{"settled":"gertrude"},"chill":0},{"id":85,"born":-145,"place":{"settled":"gertrude"},"chill":0},{"id":86,"born":-198,"place":{"settled":"gertrude"},"chill":0},{"id":87,"born":-103,"place":{"settled":"gertrude"},"chill":0},{"id":88,"born":-156,"place":{"settled":"gertrude"},"chill":0},{"id":89,"born":-209,"place":{"moving":{"from":"gertrude","to":"katherine","left":40,"arrives":45}},"chill":0},{"id":90,"born":-114,"place":{"settled":"gertrude"},"chill":0},{"id":91,"born":-167,"place":{"settled":"gertrude"},"chill":0},{"id":92,"born":-220,"place":{"settled":"gertrude"},"chill":0},{"id":93,"born":-125,"place":{"settled":"gertrude"},"chill":0},{"id":94,"born":-178,"place":{"settled":"gertrude"},"chill":0},{"id":95,"born":-83,"place":{"moving":{"from":"gertrude","to":"katherine","left":40,"arrives":45}},"chill":0},{"id":96,"born":-136,"place":{"settled":"gertrude"},"chill":0},{"id":97,"born":-189,"place":{"settled":"gertrude"},"chill":0},{"id":98,"born":-94,"place":{"settled":"gertrude"},"chill":0},{"id":99,"born":-147,"place":{"settled":"gertrude"},"chill":0},{"id":100,"born":1,"place":{"settled":"gertrude"},"chill":0},{"id":101,"born":2,"place":{"moving":{"from":"gertrude","to":"katherine","left":40,"arrives":45}},"chill":0},{"id":102,"born":3,"place":{"settled":"gertrude"},"chill":0},{"id":103,"born":4,"place":{"settled":"gertrude"},"chill":0},{"id":104,"born":5,"place":{"settled":"gertrude"},"chill":0},{"id":105,"born":7,"place":{"settled":"gertrude"},"chill":0},{"id":106,"born":8,"place":{"settled":"gertrude"},"chill":0},{"id":107,"born":9,"place":{"moving":{"from":"gertrude","to":"katherine","left":40,"arrives":45}},"chill":0},{"id":108,"born":10,"place":{"settled":"gertrude"},"chill":0},{"id":109,"born":12,"place":{"settled":"gertrude"},"chill":0},{"id":110,"born":13,"place":{"settled":"gertrude"},"chill":0},{"id":111,"born":14,"place":{"settled":"gertrude"},"chill":0},{"id":112,"born":15,"place":{"settled":"gertrude"},"chill":0},{"id":113,"born":17,"place":{"moving":{"from":"gertrude","to":"katherine","left":40,"arrives":45}},"chill":0},{"id":114,"born":18,"place":{"settled":"gertrude"},"chill":0},{"id":115,"born":19,"place":{"settled":"gertrude"},"chill":0},{"id":116,"born":20,"place":{"settled":"gertrude"},"chill":0},{"id":117,"born":22,"place":{"settled":"gertrude"},"chill":0},{"id":118,"born":23,"place":{"settled":"gertrude"},"chill":0},{"id":119,"born":24,"place":{"moving":{"from":"gertrude","to":"katherine","left":40,"arrives":45}},"chill":0},{"id":120,"born":43,"place":{"settled":"gertrude"},"chill":0},{"id":121,"born":44,"place":{"settled":"gertrude"},"chill":0}],"ever_lived":122,"died_old":0,"froze":0},"ice":{"tonnes":[140871,136000,136000,136000,136000,112000,112000,112000,112000,88000,88000,88000,88000,88000,88000,112000,112000,112000,112000,136000,136000,136000,136000,160000]}},"years":[[{"band":"north_pole","people":104,"prosperity":"thriving"}],[{"band":"north_pole","people":107,"prosperity":"thriving"}],[{"band":"north_pole","people":110,"prosperity":"thriving"}],[{"band":"north_pole","people":113,"prosperity":"thriving"}],[{"band":"north_pole","people":117,"prosperity":"thriving"}],[{"band":"north_pole","people":120,"prosperity":"steady"}],[{"band":"north_pole","people":120,"prosperity":"steady"}],[{"band":"north_pole","people":120,"prosperity":"steady"}],[{"band":"north_pole","people":120,"prosperity":"steady"}],[{"band":"north_pole","people":120,"prosperity":"steady"}],[{"band":"north_pole","people":102,"prosperity":"thriving"}]],"chronicle":[{"when":0,"text":"100 founders land near the north pole."},{"when":1,"text":"Zora Garza is the first child born on Titania."},{"when":40,"text":"A convoy leaves Gertrude for Katherine with 20 colonists."}],"frozen_mourned":0}
