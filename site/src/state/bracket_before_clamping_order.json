{"job":{"name":"Flap hinge bracket","parts":4,"machine":{"tool_change":14,"quarter_turn":5,"travel":3},"tools":[{"id":1,"number":1,"name":"Ø50 face mill"},{"id":2,"number":2,"name":"Ø12 rougher"},{"id":3,"number":3,"name":"Ø8 finisher"},{"id":4,"number":4,"name":"Ø6.2 drill"},{"id":5,"number":5,"name":"Ø6.35 reamer"},{"id":6,"number":6,"name":"90° chamfer"}],"surfaces":[{"id":1,"name":"Stock edges"},{"id":2,"name":"Tabs"}],"clampings":[{"id":1,"name":"Op 10, on the stock","seating":{"up":"top","forward":"front","covered":["bottom"]},"grips":[1],"changeover":90,"loading":25},{"id":2,"name":"Op 20, on tabs","seating":{"up":"bottom","forward":"back","covered":["top"]},"grips":[2],"changeover":120,"loading":30}],"cuts":[{"id":1,"name":"Face the top","clamping":1,"position":"a0","tool":1,"face":"top","seconds":25,"after":[],"removes":[]},{"id":2,"name":"Rough the pocket","clamping":1,"position":"a0","tool":2,"face":"top","seconds":95,"after":[1],"removes":[]},{"id":3,"name":"Rough the lug","clamping":1,"position":"a90","tool":2,"face":"front","seconds":45,"after":[1],"removes":[]},{"id":4,"name":"Rough the back","clamping":1,"position":"a270","tool":2,"face":"back","seconds":35,"after":[1],"removes":[]},{"id":5,"name":"Finish the pocket","clamping":1,"position":"a0","tool":3,"face":"top","seconds":60,"after":[2,3,4],"removes":[]},{"id":6,"name":"Finish the lug","clamping":1,"position":"a90","tool":3,"face":"front","seconds":30,"after":[3],"removes":[]},{"id":7,"name":"Drill the bolt holes","clamping":1,"position":"a0","tool":4,"face":"top","seconds":20,"after":[5],"removes":[]},{"id":8,"name":"Drill the hinge bore","clamping":1,"position":"a90","tool":4,"face":"front","seconds":12,"after":[6],"removes":[]},{"id":9,"name":"Ream the hinge bore","clamping":1,"position":"a90","tool":5,"face":"front","seconds":18,"after":[8],"removes":[]},{"id":10,"name":"Face off the stock","clamping":2,"position":"a0","tool":1,"face":"bottom","seconds":40,"after":[],"removes":[1]},{"id":11,"name":"Finish the base","clamping":2,"position":"a0","tool":3,"face":"bottom","seconds":35,"after":[10],"removes":[]},{"id":12,"name":"Chamfer the holes","clamping":2,"position":"a0","tool":6,"face":"bottom","seconds":10,"after":[7,10],"removes":[]},{"id":13,"name":"Cut the tabs","clamping":2,"position":"a0","tool":3,"face":"bottom","seconds":20,"after":[11],"removes":[2]}]},"grouping":{"nesting":["clamping","part","position","tool"],"keeps_order":true}}
