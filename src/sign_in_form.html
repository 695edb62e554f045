<form class="fields" method="post" action="/login">
  <label>Name <input name="name" autocomplete="username" required></label>
  <label>Password <input type="password" name="password" required></label>
  <button>Sign in</button>
</form>
