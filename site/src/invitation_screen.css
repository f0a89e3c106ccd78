.invitation { width: 100%; max-width: 30rem; margin: 2rem auto; padding: 2rem; align-items: center; justify-items: center; text-align: center; overflow-wrap: anywhere }
