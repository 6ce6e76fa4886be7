{"seed":7,"register":{"last_serial":12,"name_offset":306},"week":1,"turn":1,"stage":"showroom","visit":{"visitor":{"person":25,"calling":"baker","cups":6,"taste":{"dye":"madder","pattern":"medallion","size":"mat","weave":"silk"},"budget":174,"generosity":104},"remembered":{"reactions":[],"refusals":[]},"shown":[{"carpet":{"serial":1,"name":"Salt Quince","design":{"field":"plum","border":"indigo","pattern":"medallion","size":"rug","weave":"silk"},"tag":700,"is_masterpiece":false,"seed":0},"hearts":2,"remark":{"feature":{"pattern":"medallion"},"is_praise":true},"can_afford_tag":false},{"carpet":{"serial":2,"name":"Quiet Almond","design":{"field":"plum","border":"saffron","pattern":"medallion","size":"mat","weave":"fine"},"tag":140,"is_masterpiece":false,"seed":0},"hearts":2,"remark":{"feature":{"size":"mat"},"is_praise":true},"can_afford_tag":true}],"refusals":[],"outcome":{"sold":{"carpet":{"serial":2,"name":"Quiet Almond","design":{"field":"plum","border":"saffron","pattern":"medallion","size":"mat","weave":"fine"},"tag":140,"is_masterpiece":false,"seed":0},"price":120}}},"books":{"cash":1100,"invested":0,"entries":[[1,{"carpet":{"serial":1,"name":"Salt Quince","design":{"field":"plum","border":"indigo","pattern":"medallion","size":"rug","weave":"silk"},"tag":700,"is_masterpiece":false,"seed":0},"cost":350}],[2,{"carpet":{"serial":2,"name":"Quiet Almond","design":{"field":"plum","border":"saffron","pattern":"medallion","size":"mat","weave":"fine"},"tag":140,"is_masterpiece":false,"seed":0},"cost":70,"sale":{"week":1,"buyer":{"visitor":{"person":25,"calling":"baker","cups":6,"taste":{"dye":"madder","pattern":"medallion","size":"mat","weave":"silk"},"budget":174,"generosity":104}},"price":120,"credits":[{"helper":{"serial":1,"name":"Salt Quince","design":{"field":"plum","border":"indigo","pattern":"medallion","size":"rug","weave":"silk"},"tag":700,"is_masterpiece":false,"seed":0},"role":"anchor","dinars":67}]}}]]},"premises":"stall","partners":[{"workshop":"camp","looms":1,"offers":[],"has_commission":false},{"workshop":"family","looms":1,"offers":[],"has_commission":false},{"workshop":"atelier","looms":1,"offers":[],"has_commission":false}]}
