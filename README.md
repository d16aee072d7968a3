# Short Note Down the Mountain

A terminal game of trimming a mountain hut's supply order to a few characters without letting the
valley storekeeper misread it. So far it shows his catalog.
