id,name,private,gallery
halden,Halden Gallery,no,yes
okafor,Inés Okafor,no,no
voss,Margit Voss,yes,no
adeyemi,Daniel Adeyemi,no,no
corvid,Corvid Foundation,no,no
northgate,Northgate Museum,no,no
aare,Fotohaus Aare,no,no
meridian,Meridian Freight,no,no
swift,Swift Art Transit,no,no
vault,Dockside Storage,no,no
