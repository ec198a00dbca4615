// Who is calling. The product and each of the sales staff have bearer tokens, from settings.
import settings
import server/auth
import server/config
import server/http

pub const product_role = 0
pub const sales_role = 1

pub type Callers { product: config.Tokens, sales: config.Tokens }

pub fn callers_from_settings() -> Callers {
  product = config.tokens_from_env("PRODUCT_TOKENS")
  sales = config.tokens_from_env("SALES_TOKENS")

  // Callers with one name would be sent each other's stored responses.
  if product.overlaps(sales) or product.names().any(name => sales.has(name)) {
    fail settings.invalid("SALES_TOKENS", "can't share a name or a token with PRODUCT_TOKENS")
  }

  Callers { product, sales }
}

pub fn Callers.sign_in(self, request: http.SignInRequest) -> auth.SignIn<Text> {
  if auth.verify_token(request.bearer(), @sales) is some(seller) {
    return auth.by_proof(seller, sales_role)
  }

  auth.by_proof(auth.verify_token(request.bearer(), @product), product_role)
}
