{"seed":7,"register":{"last_serial":12,"name_offset":306},"week":1,"turn":1,"stage":"showroom","visit":{"visitor":{"person":41,"calling":"doctor","cups":6,"taste":{"dye":"ivory","pattern":"garden","size":"mat","weave":"silk"},"budget":900,"generosity":100},"remembered":{"reactions":[],"refusals":[],"spent":0,"is_spent_out":false},"shown":[{"carpet":{"serial":1,"name":"Silk Rug","design":{"field":"plum","border":"jade","pattern":"medallion","size":"rug","weave":"silk"},"tag":700,"is_masterpiece":false,"seed":0},"hearts":1,"remark":{"feature":{"weave":"silk"},"is_praise":true},"can_afford_tag":true,"spent":0},{"carpet":{"serial":2,"name":"Garden Rug","design":{"field":"ivory","border":"madder","pattern":"garden","size":"rug","weave":"sturdy"},"tag":180,"is_masterpiece":false,"seed":0},"hearts":2,"remark":{"feature":{"pattern":"garden"},"is_praise":true},"can_afford_tag":true,"spent":0},{"carpet":{"serial":3,"name":"Fine Mat","design":{"field":"ivory","border":"madder","pattern":"garden","size":"mat","weave":"fine"},"tag":140,"is_masterpiece":false,"seed":0},"hearts":3,"remark":{"feature":{"size":"mat"},"is_praise":true},"can_afford_tag":true,"spent":0},{"carpet":{"serial":4,"name":"Rustic Mat","design":{"field":"ivory","border":"madder","pattern":"garden","size":"mat","weave":"rustic"},"tag":40,"is_masterpiece":false,"seed":0},"hearts":3,"remark":{"feature":{"dye":"ivory"},"is_praise":true},"can_afford_tag":true,"spent":0},{"carpet":{"serial":5,"name":"Silk Mat","design":{"field":"ivory","border":"madder","pattern":"garden","size":"mat","weave":"silk"},"tag":280,"is_masterpiece":false,"seed":0},"hearts":4,"remark":{"feature":{"dye":"madder"},"is_praise":false},"can_afford_tag":true,"spent":0}],"refusals":[]},"regulars":[],"books":{"cash":596,"invested":0,"entries":[[1,{"carpet":{"serial":1,"name":"Silk Rug","design":{"field":"plum","border":"jade","pattern":"medallion","size":"rug","weave":"silk"},"tag":700,"is_masterpiece":false,"seed":0},"cost":420}],[2,{"carpet":{"serial":2,"name":"Garden Rug","design":{"field":"ivory","border":"madder","pattern":"garden","size":"rug","weave":"sturdy"},"tag":180,"is_masterpiece":false,"seed":0},"cost":108}],[3,{"carpet":{"serial":3,"name":"Fine Mat","design":{"field":"ivory","border":"madder","pattern":"garden","size":"mat","weave":"fine"},"tag":140,"is_masterpiece":false,"seed":0},"cost":84}],[4,{"carpet":{"serial":4,"name":"Rustic Mat","design":{"field":"ivory","border":"madder","pattern":"garden","size":"mat","weave":"rustic"},"tag":40,"is_masterpiece":false,"seed":0},"cost":24}],[5,{"carpet":{"serial":5,"name":"Silk Mat","design":{"field":"ivory","border":"madder","pattern":"garden","size":"mat","weave":"silk"},"tag":280,"is_masterpiece":false,"seed":0},"cost":168}]]},"premises":"stall","partners":[{"workshop":"camp","looms":1,"offers":[],"has_commission":false},{"workshop":"family","looms":1,"offers":[],"has_commission":false},{"workshop":"atelier","looms":1,"offers":[],"has_commission":false}]}
